import ../geometry/space { xy }

fn mark(cell: Int) -> List<Stroke> {
  [Stroke { from: xy(F64(cell), 0.0), to: xy(F64(cell), 1.0), nib: :contour }]
}

// Ten scales in a row, each with a mark of its own.
fn surveyed_row() -> Skin {
  var skin = Skin(List.filled_by(10, column => Hex { column, row: 0 }))
  for cell in 0..10 { skin.survey(cell, mark(cell), 0.0) }
  skin
}

fn moult(edit skin: Skin) {
  skin.gulp()
  for cell in 0..10 { skin.peel(cell) }
}

test "the strip takes every marking but those round a pin" {
  var skin = surveyed_row()
  expect skin.plant_pin(4)
  moult(edit skin)
  expect skin.strip.map(patch => patch.ink) == [0, 1, 7, 8, 9].map(mark)
  for cell in 0..10 {
    expect skin.top(cell).ink == (if 2 <= cell <= 6 { mark(cell) } else { [] })
  }
}

test "moult after moult, a pin's scraps build a terrace with the first drawing on top" {
  var skin = surveyed_row()
  expect skin.plant_pin(0)
  for _ in 0..4 { moult(edit skin) }
  expect skin.plots.map(plot => plot.layers()) == [4, 4, 4, 3, 2, 1, 0, 0, 0, 0]
  expect skin.top(1).ink == mark(1)
}

test "a scrap outlasts its pin, and can't be drawn over" {
  var skin = surveyed_row()
  expect skin.plant_pin(0)
  moult(edit skin)
  skin.pull_pin(0)
  skin.survey(0, mark(99), 1.0)
  moult(edit skin)
  expect skin.plots.map(plot => plot.layers()) == [2, 2, 2, 0, 0, 0, 0, 0, 0, 0]
  expect skin.top(0).ink == mark(0)
}

test "a pin that's planted behind the tear holds the old skin within its reach" {
  var skin = surveyed_row()
  skin.peel(0)
  expect skin.plant_pin(0)
  for cell in 0..10 { expect skin.is_held(cell) == (cell <= 2) }
}

test "there are five pins" {
  var skin = surveyed_row()
  for cell in 0..5 { expect skin.plant_pin(cell) }
  expect not skin.plant_pin(9)
  skin.pull_pin(2)
  expect skin.plant_pin(9)
}

test "a saved pin that's dated after its skin holds all the same" {
  var skin = surveyed_row()
  skin.restore_pin(0, 99)
  moult(edit skin)
  expect skin.top(0).ink == mark(0)
}
