// What the camera should be looking at.
import ../country/anatomy
import ../geometry/space { Point, xy }
import ../rules/survey { Survey }
import ./camera { Camera }

// The view that the player has asked for. The zoom waits unseen while the whole sheet shows.
pub type View { pub readonly is_whole_sheet: Bool, zoom: F64 = 1.0 }
  claim 0.35 <= @zoom <= 2.2

pub fn View.new(is_whole_sheet: Bool) -> View { View { is_whole_sheet } }

pub fn View.switch(edit self) { @is_whole_sheet = not @is_whole_sheet }

pub fn View.zoom_by(edit self, factor: F64) {
  require factor >= 0.0

  // Zooming out never brings the camera closer, and leaves the whole sheet just as it is.
  claim if factor <= 1.0 {
    @zoom <= old @zoom and @is_whole_sheet == old @is_whole_sheet
  }

  claim if factor <= 1.0 and old @is_whole_sheet { identical(self, old self) }
  claim if factor > 1.0 { @zoom >= old @zoom and not @is_whole_sheet }

  if @is_whole_sheet and factor <= 1.0 { return }
  @zoom = (@zoom * factor).clamp(0.35, 2.2)
  @is_whole_sheet = false
}

pub fn View.goal(self, camera: Camera, survey: Survey) -> Camera {
  if @is_whole_sheet { whole_sheet(camera) } else { follow_action(camera, survey, @zoom) }
}

pub fn whole_sheet(camera: Camera) -> Camera { camera.framing(xy(230.0, 0.0), xy(3480.0, 2150.0)) }

// How much of the picture is shown round the mite, while the camera has eyes for nothing else.
fn close_up(survey: Survey) -> Point? {
  match (survey.mite.footing, survey.moult.phase) {
    (:walking, :calm) => xy(480.0, 540.0)
    (:walking, :clouding) => xy(620.0, 680.0)
    else => none
  }
}

pub fn is_on_mite(survey: Survey) -> Bool { close_up(survey) is not none }

// `zoom` is how much closer than usual the player has asked to be.
pub fn follow_action(camera: Camera, survey: Survey, zoom: F64) -> Camera {
  mite = survey.mite.at.projected()

  // The mite keeps its size on the screen, and the country grows round it.
  if close_up(survey) is some(box) {
    return camera.framing(mite, box / (zoom * anatomy.visible_growth(survey.revision())))
  }

  // A rider is shown along with the way to the middle of the sheet, which is where the gecko is.
  if survey.mite.footing is :riding(_) and survey.moult.phase != :reeling {
    return showing_both(camera, mite, mite * 0.55, 440.0 / zoom)
  }

  if survey.mite.footing != :walking {
    return showing_both(camera, mite, survey.head.mouth().projected(), 480.0)
  }

  match survey.moult.phase {
    :reaching => showing_both(camera, mite, survey.moult.strip.guide()[0].projected(), 420.0)
    :peeling => showing_both(camera, mite, survey.head.mouth().projected(), 620.0)
    :licking => camera.framing(
      survey.head.skull.toward(survey.head.mouth(), 0.5).projected(),
      xy(900.0, 1000.0),
    )
    :fetching | :stamping | :settling => camera.framing(xy(1130.0, 420.0), xy(1400.0, 1200.0))
    else => whole_sheet(camera)
  }
}

fn showing_both(camera: Camera, a: Point, b: Point, margin: F64) -> Camera {
  camera.framing(
    a.toward(b, 0.5),
    xy((a.x - b.x).abs(), (a.y - b.y).abs()) + xy(margin, margin) * 2.0,
  )
}
