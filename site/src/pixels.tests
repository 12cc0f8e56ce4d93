// Helpers for the tests that read the canvas. They work out where a point shows for themselves, and
// take nothing from the code that paints it.
import test_tabs { BrowserTab, TestColor }
import ./country/ink { Nib, Stroke }
import ./geometry/space { Point, xy }
import ./helpers { new_window, sheet, store_save }
import ./paint/camera { Camera }
import ./paint/framing
import ./rules/saved { Saved }
import ./rules/survey { Survey }

pub const still_view = framing.whole_sheet(Camera { size: xy(1400.0, 860.0) })

// With reduced motion, the camera stays on `still_view`.
pub fn open_still(saved: Saved? = none, browser: Str = "tab") -> BrowserTab {
  tab = new_window(1400, 860, browser: browser)
  tab.set_reduced_motion(true)
  if saved is some(it) { store_save(tab, it) }
  tab.visit("/")
  tab
}

pub data Pixel { x: Int, y: Int }

// Where a point of the map shows in `still_view`.
pub fn pixel_at(point: Point) -> Pixel {
  at = (point.projected() - still_view.center) * still_view.zoom + still_view.size / 2.0
  Pixel { x: at.x.floor().to_int_clamped(), y: at.y.floor().to_int_clamped() }
}

// This asks for the pixel's middle, since its corner may be rounded into the one beside it.
pub fn color_at(tab: BrowserTab, pixel: Pixel) -> TestColor {
  tab.color_at(sheet, F64(pixel.x) + 0.5, F64(pixel.y) + 0.5)
}

// Evenly spaced pixels, from `first` to the right.
pub data Row { first: Pixel, count: Size, spacing: Int }

// The redness of the canvas along a row.
pub fn cross_section(tab: BrowserTab, row: Row) -> List<Int> {
  List.filled_by(row.count, n => {
    color_at(tab, Pixel { x: row.first.x + n * row.spacing, y: row.first.y }).r
  })
}

pub fn middle(stroke: Stroke) -> Point { stroke.from.toward(stroke.to, 0.5) }

// The middle of each stroke that shows on the gecko, or of just one nib's, with its cell.
pub fn marks_on(survey: Survey, nib: Nib? = none) -> List<(Size, Point)> {
  var marks = List<(Size, Point)>()
  for cell in 0..survey.skin.plots.size {
    for stroke in survey.skin.top(cell).ink {
      if nib is none or nib == stroke.nib { marks.push((cell, middle(stroke))) }
    }
  }

  marks
}
