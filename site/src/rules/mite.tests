const gecko = Land(1)
const pin_spot = xy(-100.0, -370.0)

// The skin, with the terrace that one pin builds in this many moults.
fn terraced(moults: Int) -> Skin {
  var skin = Skin(gecko.scales.map(scale => scale.hex))
  expect skin.plant_pin(gecko.cell_under(pin_spot) else panic("that pin is at sea"))
  for _ in 0..moults {
    for cell in 0..gecko.scales.size { skin.peel(cell) }
    skin.gulp()
  }

  skin
}

// A mite that has had five seconds to reach a point of the picture.
fn sent(skin: Skin, start: Point, goal: Point, frame_rate: Int) -> Mite {
  var mite = Mite { at: surface(gecko, skin, start), steering: :bound_for(goal) }
  for _ in 0..5 * frame_rate { mite.advance(1.0 / F64(frame_rate), gecko, skin) }
  mite
}

test "a mite that's sent to the face of a terrace comes to rest" {
  expect sent(terraced(10), xy(-100.0, -200.0), xy(5.0, -346.0), 60).steering == :still
}
