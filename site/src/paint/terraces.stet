// The scraps of old skin, and the pins that hold them.
import browser
import ../country/anatomy
import ../geometry/hex { pitch }
import ../geometry/space { up, xy }
import ../rules/ground { is_in_front, layer_thickness, surface, terrace_height }
import ../rules/skin { tallest_terrace }
import ../rules/survey { Survey }
import ./overlay { Overlay }
import ./pens { Linework, add_polyline, fill, gold, milk, oval, polyline, stroke, white }

// A slice through every terrace at one height, which takes in each scrap that's at least that high.
// Only those with nothing on top of them have ink to show.
type Layer { top: Path2D, edge: Path2D, ink: Linework }

// `old_skins` counts those on all the scales, as they were when the layers were traced. They're
// only ever added to, so the layers are traced again whenever that number changes.
pub type Terraces { layers: List<Layer> = [], old_skins: Int = 0, overlay: Overlay }

pub fn Terraces.new() -> Terraces { Terraces { overlay: Overlay() } }

pub fn Terraces.paint(edit self, pen: CanvasRenderingContext2D, survey: Survey, zoom: F64) {
  old_skins = survey.skin.plots.sum(plot => plot.layers())
  if old_skins != @old_skins {
    @layers = List.filled_by(tallest_terrace, n => trace_layer(survey, n + 1))
    @old_skins = old_skins
    @overlay.forget()
  }

  if old_skins > 0 { @overlay.paint(pen, it => paint_layers(it, @layers, zoom)) }
}

fn paint_layers(pen: CanvasRenderingContext2D, layers: [Layer], zoom: F64) {
  for n, layer in layers {
    paint_riser(pen, layer)
    fill(pen, layer.top, milk(0.3 + F64(n).sqrt() * 0.12))
    stroke(pen, layer.edge, white(0.85), 1.2 / zoom.sqrt())
    layer.ink.paint(pen, zoom)
  }
}

// A layer's side is its top again, smeared down to the layer below.
fn paint_riser(pen: CanvasRenderingContext2D, layer: Layer) {
  for (drop, color) in [(1.4, "rgb(3 16 50 / 0.3)"), (1.0, "#23508f"), (0.5, "#2c5c9e")] {
    pen.save()
    pen.translate(0, drop * layer_thickness * space.rise)
    fill(pen, layer.top, color)
    pen.restore()
  }
}

// The rim is found twice, since the top and the edge need it in different forms.
fn trace_layer(survey: Survey, level: Int) -> Layer {
  lift = up(terrace_height(level))
  layer = Layer { top: Path2D(), edge: Path2D(), ink: Linework() }

  // The top needs whole outlines, which are far quicker to fill than all the scales inside them.
  for rim in survey.land.outlines(cell => survey.skin.height(cell) >= level) {
    add_polyline(layer.top, rim.map(corner => corner + lift))
  }

  for cell, scale in survey.land.scales {
    if survey.skin.height(cell) < level { continue }

    // The edge is ruled a side at a time, like the strip's. An outline would get a round join at
    // every corner, which looks different.
    for side, neighbor in scale.neighbors {
      if neighbor is some(other) and survey.skin.height(other) >= level { continue }
      add_polyline(layer.edge, scale.side(side).map(end => end + lift))
    }

    if survey.skin.height(cell) > level { continue }
    for mark in survey.skin.top(cell).ink { layer.ink.add(mark, mark.from + lift, mark.to + lift) }
  }

  layer
}

// The parts of terraces that stand in front of a walking mite and within `reach` of it, with a path
// for each layer. They're measured from the mite, in its own units, which don't grow with the
// gecko.
pub fn cover_of_mite(survey: Survey, reach: F64) -> List<Path2D> {
  if survey.mite.footing != :walking { return [] }
  (mite, underfoot) = (survey.mite.at, survey.lookout())
  growth = anatomy.visible_growth(survey.revision())
  var cover = Map<Int, Path2D>()
  for cell, scale in survey.land.scales {
    if not is_in_front(scale, survey.skin.height(cell), mite, underfoot) { continue }
    for level in underfoot..=survey.skin.height(cell) {
      shift = up(terrace_height(level)) - mite
      if (scale.center + shift).projected().length() > reach + pitch { continue }
      if not cover.has(level) { cover[level] = Path2D() }
      add_polyline(cover[level], scale.corners.map(corner => (corner + shift) * growth))
    }
  }

  cover.values()
}

// Shows the line that the tear will take round each pin.
pub fn paint_swerves(pen: CanvasRenderingContext2D, survey: Survey, zoom: F64) {
  if survey.skin.pins.is_empty() { return }
  line = Path2D()
  for cell, scale in survey.land.scales {
    if survey.skin.plots[cell].layers() > 0 or not survey.skin.is_held(cell) { continue }
    for side, neighbor in scale.neighbors {
      if neighbor is some(other) and not survey.skin.is_held(other) {
        add_polyline(line, scale.side(side))
      }
    }
  }

  pen.set_line_dash([7, 5])
  stroke(pen, line, gold, 1.6 / zoom.sqrt())
  pen.set_line_dash(List<Int>())
}

pub fn paint_pins(pen: CanvasRenderingContext2D, survey: Survey, zoom: F64) {
  size = max(1.0, 0.6 / zoom)
  for pin in survey.skin.pins {
    foot = surface(survey.land, survey.skin, pin.hex.center())
    head = foot + (up(62.0) + xy(6.0, 0.0)) * size
    stroke(pen, polyline([foot, foot + xy(26.0, 14.0) * size]), "rgb(3 16 50 / 0.35)", 3.0 * size)
    stroke(pen, polyline([foot, head]), white(1.0), 2.2 * size)
    fill(pen, oval(head, 8.0 * size, 8.0 * size), gold)
    fill(pen, oval(head - xy(2.5, 3.0) * size, 2.4 * size, 2.4 * size), white(0.9))
  }
}
