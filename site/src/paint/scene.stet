// Paints one frame, from the paper upward.
import browser
import ../country/anatomy
import ../geometry/space { Point }
import ../rules/survey { Survey, sight }
import ./camera { Camera }
import ./flight { paint_strip }
import ./gecko { paint_head }
import ./hide { Hide }
import ./neck { Neck, paint_neck }
import ./paper { paint_paper }
import ./pens { paper_blue }
import ./stamp { paint_stamp, paint_stamp_marks }
import ./surveyor { paint_mite }
import ./terraces { Terraces, paint_pins, paint_swerves }
import ./tiles { Tiles }

// The parts of the picture that are kept from one frame to the next. They suit just one survey.
pub type Scene { hide: Hide, neck: Neck, tiles: Tiles, terraces: Terraces }

pub fn Scene.new(survey: Survey) -> Scene {
  Scene {
    hide: Hide(survey.land),
    neck: Neck(survey.land),
    tiles: Tiles(survey.land),
    terraces: Terraces(),
  }
}

pub fn Scene.paint(edit self, pen: CanvasRenderingContext2D, survey: Survey, camera: Camera) {
  look_through(pen, camera)
  pen.fill_style = "rgb({paper_blue})"
  fill_screen(pen, camera)
  is_neck_in_view = can_see_head(survey, camera)
  if is_neck_in_view { paint_neck(pen, survey, camera.zoom) }
  @hide.paint(pen)
  if is_neck_in_view { @neck.paint_cloud(pen, survey) }

  // Until the first moult, haze hides what kind of country this is.
  is_secret = survey.is_secret()
  if is_secret {
    paint_head_and_stamp(pen, survey, camera)
    paint_haze(pen, camera, survey.mite.at, sight, 1.0 - survey.moult.cloudiness())
  }

  @paint_map(pen, survey, camera)
  dim_the_ground(pen, survey, camera)
  @paint_pinned(pen, survey, camera.zoom)
  paint_strip(pen, survey, camera.zoom)
  if not is_secret { paint_head_and_stamp(pen, survey, camera) }
  paint_mite(pen, survey, camera.zoom)
}

fn Scene.paint_map(edit self, pen: CanvasRenderingContext2D, survey: Survey, camera: Camera) {
  // Round ends would be slow on so many short strokes.
  pen.line_cap = :butt
  paint_paper(pen, camera, anatomy.visible_growth(survey.revision()))
  @tiles.paint(pen, survey, camera)
  pen.line_cap = :round
  paint_stamp_marks(pen, survey.book, survey.revision())
}

// These come after the ground is dimmed, so that they stay bright while the tear goes round them.
fn Scene.paint_pinned(edit self, pen: CanvasRenderingContext2D, survey: Survey, zoom: F64) {
  pen.line_cap = :butt
  paint_swerves(pen, survey, zoom)
  @terraces.paint(pen, survey, zoom)
  pen.line_cap = :round
  paint_pins(pen, survey, zoom)
}

// A cloudy strip would be lost against cloudy ground.
fn dim_the_ground(pen: CanvasRenderingContext2D, survey: Survey, camera: Camera) {
  moult = survey.moult
  depth = match moult.phase {
    :peeling => min(moult.seconds / 1.5, 1.0)
    :sailing | :reeling => 1.0
    :gulping => 1.0 - moult.progress()
    else => return
  }

  paint_haze(pen, camera, survey.head.skull, 430.0, depth * 0.5)
}

// The margin is wide enough for the neck and the stamp too.
fn can_see_head(survey: Survey, camera: Camera) -> Bool {
  camera.can_see(survey.head.skull.projected(), 1100.0)
}

fn paint_head_and_stamp(pen: CanvasRenderingContext2D, survey: Survey, camera: Camera) {
  if not can_see_head(survey, camera) { return }
  paint_stamp(pen, survey, camera.zoom)
  paint_head(pen, survey.head, survey.moult, survey.mite.at, camera.zoom)
}

fn look_through(pen: CanvasRenderingContext2D, camera: Camera) {
  corner = camera.point_under(0.0, 0.0)
  zoom = camera.zoom * F64(pen.canvas.width) / camera.size.x
  pen.set_transform(zoom, 0, 0, zoom, -corner.x * zoom, -corner.y * zoom)
  pen.line_join = :round
  pen.line_cap = :round
}

fn fill_screen(pen: CanvasRenderingContext2D, camera: Camera) {
  (corner, size) = (camera.point_under(-2.0, -2.0), camera.size * (1.1 / camera.zoom))
  pen.fill_rect(corner.x, corner.y, size.x, size.y)
}

// Veils all that has been painted so far, apart from a clearing.
fn paint_haze(
  pen: CanvasRenderingContext2D,
  camera: Camera,
  clearing: Point,
  radius: F64,
  thickness: F64,
) {
  at = clearing.projected()
  haze = pen.create_radial_gradient(at.x, at.y, radius * 0.7, at.x, at.y, radius * 1.9)
  haze.add_color_stop(0, "rgb({paper_blue} / 0)")
  haze.add_color_stop(1, "rgb({paper_blue} / {thickness.to_fixed(3)})")
  pen.fill_style = haze
  fill_screen(pen, camera)
}
