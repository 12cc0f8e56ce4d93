// The rubber stamp, and the marks that it has left on the sheet.
import browser
import ../country/sheet { stamp_height, stamp_pad, stamping_spot }
import ../geometry/space { Point, up, xy }
import ../rules/notes { revision_letter }
import ../rules/survey { Survey }
import ./pens { blue, fill, inscription, oval, pin_red, polygon, stroke, white }

// The newest mark is bright, and the two before it have faded.
pub fn paint_stamp_marks(pen: CanvasRenderingContext2D, revision: Size) {
  for number in max(Int(revision) - 2, 1)..=revision {
    angle = -0.16 * (F64(number - 1) * 2.2).cos()
    pen.global_alpha = if number == revision { 0.95 } else { 0.16 }
    stroke(pen, plate(stamping_spot, 1.0, angle), pin_red, 9.0)
    stroke(
      pen,
      inscription("REVISED", stamping_spot + xy(0.0, -24.0).turned(angle), angle, 78.0),
      pin_red,
      14.0,
    )
    small_print = "SEE REVISION {revision_letter(number)}"
    stroke(
      pen,
      inscription(small_print, stamping_spot + xy(0.0, 58.0).turned(angle), angle, 26.0),
      pin_red,
      5.0,
    )
  }

  pen.global_alpha = 1
}

pub fn paint_stamp(pen: CanvasRenderingContext2D, survey: Survey, scale: F64) {
  is_carried = survey.moult.phase is :stamping | :settling
  base = if is_carried { survey.head.mouth() - up(stamp_height) } else { stamp_pad }
  fill(pen, plate(base.at_height(0.0) + xy(12.0, 16.0), 1.04, -0.16), "rgb(3 16 50 / 0.3)")
  for slice in 0..8 {
    block = plate(base + up(F64(slice) * 9.0), 1.04, -0.16)
    fill(pen, block, if slice < 2 { "{pin_red}" } else { blue(0.16 + F64(slice) * 0.02) })
    stroke(pen, block, white(if slice == 7 { 0.8 } else { 0.2 }), 1.0 / scale)
  }

  for slice, radius in [62.0, 46.0, 34.0, 28.0, 28.0, 32.0, 42.0, 54.0, 60.0, 56.0, 40.0] {
    handle = oval(base + up(66.0 + F64(slice) * 15.0), radius, radius * 0.8)
    fill(pen, handle, blue(0.24 + F64(slice) * 0.02))
    stroke(pen, handle, white(0.5), 1.0 / scale)
  }
}

fn plate(center: Point, size: F64, angle: F64) -> Path2D {
  corners = [xy(-290.0, -100.0), xy(290.0, -100.0), xy(290.0, 100.0), xy(-290.0, 100.0)]
  polygon(corners.map(corner => center + corner.turned(angle) * size))
}
