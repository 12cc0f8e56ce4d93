// The rubber stamp, and the marks that it has left on the sheet.
import browser
import ../country/sheet { stamp_height, stamp_pad, stamping_spot }
import ../geometry/space { Point, up, xy }
import ../rules/book { Book }
import ../rules/notes { revision_letter }
import ../rules/survey { Survey }
import ./pens { blue, fill, inscription, oval, pin_red, polygon, stroke, white }

// `drop` is how far below the middle of the mark a line lies, and `size` is its letters' height.
data Wording { text: Text, drop: F64, size: F64 }

// The mark that began this revision. It has no score if it's older than the book.
fn wording(book: Book, revision: Size) -> List<Wording> {
  small_print = "SEE REVISION {revision_letter(revision)}"
  judged = book.plate_of(Int(revision) - 1) else return [
    Wording { text: "REVISED", drop: -24.0, size: 78.0 },
    Wording { text: small_print, drop: 58.0, size: 26.0 },
  ]

  [
    Wording { text: "REVISED", drop: -47.0, size: 64.0 },
    Wording { text: judged.judgment(), drop: 25.0, size: 38.0 },
    Wording { text: small_print, drop: 72.0, size: 20.0 },
  ]
}

// The newest mark is bright, and the two before it have faded.
pub fn paint_stamp_marks(pen: CanvasRenderingContext2D, book: Book, revision: Size) {
  for number in max(Int(revision) - 2, 1)..=revision {
    angle = -0.16 * (F64(number - 1) * 2.2).cos()
    pen.global_alpha = if number == revision { 0.95 } else { 0.16 }
    stroke(pen, stamp_face(stamping_spot, 1.0, angle), pin_red, 9.0)
    for line in wording(book, number) {
      center = stamping_spot + xy(0.0, line.drop).turned(angle)
      stroke(pen, inscription(line.text, center, angle, line.size), pin_red, line.size * 0.18)
    }
  }

  pen.global_alpha = 1
}

pub fn paint_stamp(pen: CanvasRenderingContext2D, survey: Survey, zoom: F64) {
  is_carried = survey.moult.phase is :stamping | :settling
  base = if is_carried { survey.head.mouth() - up(stamp_height) } else { stamp_pad }
  fill(pen, stamp_face(base.at_height(0.0) + xy(12.0, 16.0), 1.04, -0.16), "rgb(3 16 50 / 0.3)")
  for slice in 0..8 {
    block = stamp_face(base + up(F64(slice) * 9.0), 1.04, -0.16)
    fill(pen, block, if slice < 2 { "{pin_red}" } else { blue(0.16 + F64(slice) * 0.02) })
    stroke(pen, block, white(if slice == 7 { 0.8 } else { 0.2 }), 1.0 / zoom)
  }

  for slice, radius in [62.0, 46.0, 34.0, 28.0, 28.0, 32.0, 42.0, 54.0, 60.0, 56.0, 40.0] {
    handle = oval(base + up(66.0 + F64(slice) * 15.0), radius, radius * 0.8)
    fill(pen, handle, blue(0.24 + F64(slice) * 0.02))
    stroke(pen, handle, white(0.5), 1.0 / zoom)
  }
}

// The oblong that the stamp prints. Its block is cut to the same shape.
fn stamp_face(center: Point, size: F64, angle: F64) -> Path2D {
  corners = [xy(-290.0, -100.0), xy(290.0, -100.0), xy(290.0, 100.0), xy(-290.0, 100.0)]
  polygon(corners.map(corner => center + corner.turned(angle) * size))
}
