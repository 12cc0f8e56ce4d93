// A draftsman's alphabet. Its letters are strokes like any other marking, so a tear can run through
// the middle of a name.
import ../geometry/space { Point, xy }

pub data Line { from: Point, to: Point }

// Letters are drawn on a grid that's 4 wide and 6 tall.
const grid_height = 6.0
const advance = 5.8

// Each word is one movement of the pen, and each pair of digits in it is an x and a y.
table glyph(letter: Char) -> Str {
  'A'        => "062046 1434"
  'B'        => "06003041423344453606 0333"
  'C'        => "4130100105163645"
  'D'        => "06002042442606"
  'E'        => "40000646 0333"
  'F'        => "400006 0333"
  'G'        => "41301001051636454323"
  'H'        => "0006 4046 0343"
  'I'        => "2026 1030 1636"
  'J'        => "4045361605"
  'K'        => "0006 4004 1346"
  'L'        => "000646"
  'M'        => "0600244046"
  'N'        => "06004640"
  'O' or '0' => "103041453616050110"
  'P'        => "06003041423303"
  'Q'        => "103041453616050110 2446"
  'R'        => "06003041423303 2346"
  'S'        => "413010010213334445361605"
  'T'        => "0040 2026"
  'U'        => "000516364540"
  'V'        => "002640"
  'W'        => "0016223640"
  'X'        => "0046 4006"
  'Y'        => "002340 2326"
  'Z'        => "00400646"
  '1'        => "112026"
  '2'        => "01103041420646"
  '3'        => "0110304142334445361605 2333"
  '4'        => "36300444"
  '5'        => "400002324345361605"
  '6'        => "30100105163645443303"
  '7'        => "004016"
  '8'        => "13020110304142331304051636454433"
  '9'        => "16364541301001021343"
  '.'        => "2526"
  '?'        => "011030414224 2526"
  '%'        => "0010120200 4006 3444463634"
  else       => ""
}

pub fn width(text: Str, size: F64) -> F64 {
  (F64(text.size - 1) * advance + 4.0) * size / grid_height
}

// `size` is the height of a letter.
pub fn write(text: Str, center: Point, angle: F64, size: F64) -> List<Line> {
  var lines = List<Line>(), corner = xy(-width(text, size) / 2.0, -size / 2.0)
  for letter in text.chars {
    for movement in glyph(letter).words() {
      points = movement.bytes.chunks(2).map(pair => {
        on_grid = xy(F64(pair[0] - '0'), F64(pair[1] - '0'))
        center + (corner + on_grid * (size / grid_height)).turned(angle)
      })

      for n in 1..points.size { lines.push(Line { from: points[n - 1], to: points[n] }) }
    }

    corner.x += advance * size / grid_height
  }

  lines
}

expect write("L", xy(10.0, 10.0), 0.0, 6.0) == [
  Line { from: xy(8.0, 7.0), to: xy(8.0, 13.0) },
  Line { from: xy(8.0, 13.0), to: xy(12.0, 13.0) },
]

test "every letter and digit can be written, and stays in its box" {
  for letter in "ABCDEFGHIJKLMNOPQRSTUVWXYZ0123456789.?%".chars {
    lines = write("{letter}", xy(0.0, 0.0), 0.0, 6.0)
    expect not lines.is_empty()
    expect lines.all(line => line.to.x.abs() <= 2.0 and line.to.y.abs() <= 3.0)
  }
}
