// The seeded part of the terrain, which is the domed hills on the gecko's back.
import random
import ./anatomy
import ../geometry/space { Point, ease, xy }

const tries = 1500

pub data Hill { at: Point, radius: F64 }

pub type Relief { pub readonly hills: List<Hill> }

pub fn Relief.new(seed: Int) -> Relief {
  var rng = random.new(seed), hills = List<Hill>()
  for _ in 0..tries {
    at = xy(rng.float() * 2000.0 - 1150.0, rng.float() * 1800.0 - 800.0)
    ground = anatomy.height(at)
    radius = 22.0 + ground * (0.15 + 0.35 * rng.float())
    has_room = hills.all(hill => hill.at.distance(at) > (hill.radius + radius) * 1.1)
    if ground > 34.0 and has_room { hills.push(Hill { at, radius }) }
  }

  Relief { hills }
}

pub fn Relief.height(self, point: Point) -> F64 {
  ground = anatomy.height(point)

  // Hills fade out toward the shore, so that every seed has the same coast.
  ground + ease(ground / 20.0) * @hills.sum(hill => hill.height(point))
}

// The same point, set down on the gecko or on the paper beside it.
pub fn Relief.grounded(self, point: Point) -> Point { point.at_height(max(@height(point), 0.0)) }

fn Hill.height(self, point: Point) -> F64 {
  share = @at.distance(point) / @radius
  if share >= 1.0 { 0.0 } else { @radius * 0.55 * (1.0 - share * share).pow(1.5) }
}
