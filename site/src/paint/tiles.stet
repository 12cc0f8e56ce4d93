// The ink and the cloud on the living skin. It's kept as paths in square tiles, and a tile is only
// traced again when something on it has changed.
import browser
import ../country/land { Land }
import ../geometry/space { Point }
import ../rules/survey { Survey }
import ./camera { Camera }
import ./pens { Linework, add_polyline, cloud, fill }

const tile_size = 160.0

// A new stroke takes this long to draw itself.
const inking_seconds = 0.6

// `changes` is the number that the tile had seen when it was traced, or none if its ink was wet.
type Tile {
  cells: List<Size>,
  center: Point,
  old_skin: Path2D,
  ink: Linework,
  changes: Int? = none,
}

pub type Tiles { tiles: List<Tile> }

pub fn Tiles.new(land: Land) -> Tiles {
  var groups = Map<(Int, Int), List<Size>>()
  for cell, scale in land.scales {
    square = scale.center / tile_size
    groups.get_or_insert((square.x.floor().to_int_clamped(), square.y.floor().to_int_clamped()), [])
      .push(cell)
  }

  Tiles {
    tiles: groups.map((_, cells) => {
      var total = Point {}
      for cell in cells { total += land.scales[cell].center }
      Tile {
        cells,
        center: total.projected() / F64(cells.size),
        old_skin: Path2D(),
        ink: Linework(),
      }
    }),
  }
}

pub fn Tiles.paint(edit self, pen: CanvasRenderingContext2D, survey: Survey, camera: Camera) {
  cloudiness = survey.moult.cloudiness()
  for edit tile in @tiles {
    if not camera.can_see(tile.center, tile_size) { continue }
    if tile.changes != tile.count_changes(survey) { tile.retrace(survey) }
    if cloudiness > 0.0 { fill(pen, tile.old_skin, cloud(cloudiness)) }

    tile.ink.paint(pen, camera.zoom)
  }
}

// This goes up whenever one of the tile's scales is surveyed or peeled, and when its skin becomes
// old.
fn Tile.count_changes(self, survey: Survey) -> Int {
  Int(survey.revision()) + @cells.sum(cell => {
    patch = survey.skin.plots[cell].patch
    Int(patch.revision) * 2 + (if patch.surveyed_at is none { 0 } else { 1 })
  })
}

fn Tile.retrace(edit self, survey: Survey) {
  @old_skin = Path2D()
  @ink = Linework()
  @changes = @count_changes(survey)
  for cell in @cells {
    if survey.is_old(cell) { add_polyline(@old_skin, survey.land.scales[cell].corners) }
    patch = survey.skin.plots[cell].patch
    surveyed_at = patch.surveyed_at else continue
    drawn = min((survey.seconds - surveyed_at) / inking_seconds, 1.0)
    if drawn < 1.0 { @changes = none }
    for stroke in patch.ink {
      @ink.add(stroke, stroke.from, stroke.from.toward(stroke.to, drawn))
    }
  }
}
