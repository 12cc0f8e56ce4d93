// The shape of the gecko from the neck back, which is the same in every survey. It lies curled in a
// C, so that its mouth can reach its front feet and the tip of its tail.
import ../geometry/curve { Nearest, nearest, smoothed }
import ../geometry/space { Point, ease, polar }

// The number of millimeters in one of the map's units, before the first moult.
const first_scale = 0.032
const growth_per_moult = 0.03

// This is how far along the spine the tail begins.
pub const tail_start = 1750.0
const nose_to_tail = 4750.0

// `plumpness` is a part's height, as a share of its radius.
table Part | plumpness: F64 {
  trunk    | 0.42
  leg      | 0.52
  toe      | 0.66
}

// The z of each joint is the limb's radius there.
type Limb { part: Part, joints: List<Point>, reach: F64 }

fn joint(x: F64, y: F64, radius: F64) -> Point { Point { x, y, z: radius } }

pub const nape = joint(760.0, -150.0, 165.0)
pub const neck_heading = 0.54

// Whether this is in the round end of the scales, beyond the nape, which lies within the neck.
pub fn is_in_neck(point: Point) -> Bool {
  point.distance(nape) < nape.z + 30.0 and (point - nape).dot(polar(neck_heading, 1.0)) > 20.0
}

pub const spine = smoothed(smoothed([
  nape,
  joint(560.0, -270.0, 195.0),
  joint(250.0, -370.0, 245.0),
  joint(-100.0, -380.0, 260.0),
  joint(-430.0, -290.0, 220.0),
  joint(-660.0, -140.0, 170.0),
  joint(-830.0, 70.0, 118.0),
  joint(-900.0, 330.0, 160.0),
  joint(-790.0, 610.0, 150.0),
  joint(-510.0, 790.0, 118.0),
  joint(-170.0, 860.0, 86.0),
  joint(160.0, 850.0, 60.0),
  joint(440.0, 780.0, 40.0),
  joint(640.0, 660.0, 22.0),
]))

// The near legs are inside the curl. Each one runs from the body to the palm.
const near_hind_leg = [
  joint(-560.0, -170.0, 120.0), joint(-260.0, 10.0, 88.0), joint(-370.0, 220.0, 52.0),
  joint(-330.0, 330.0, 80.0),
]

const near_front_leg = [
  joint(520.0, -230.0, 100.0), joint(270.0, 10.0, 72.0), joint(370.0, 160.0, 46.0),
  joint(410.0, 240.0, 70.0),
]

const far_front_leg = [
  joint(570.0, -320.0, 100.0), joint(560.0, -650.0, 72.0), joint(760.0, -700.0, 46.0),
  joint(850.0, -720.0, 70.0),
]

const far_hind_leg = [
  joint(-620.0, -210.0, 120.0), joint(-670.0, -570.0, 88.0), joint(-910.0, -520.0, 52.0),
  joint(-1010.0, -560.0, 80.0),
]

// The survey begins among these.
pub const five_peninsulas = toes(near_hind_leg[3], 1.15, 215.0)

const limbs = [limb(:trunk, spine)]
  + [near_hind_leg, near_front_leg, far_front_leg, far_hind_leg].map(
    joints => limb(:leg, smoothed(smoothed(joints)))
  )
  + [
    five_peninsulas,
    toes(near_front_leg[3], 1.0, 185.0),
    toes(far_front_leg[3], -0.2, 185.0),
    toes(far_hind_leg[3], 3.5, 215.0),
  ].flat_map(foot => foot.map(joints => limb(:toe, joints)))

fn limb(part: Part, joints: [Point]) -> Limb {
  farthest = joints.map(at => at.distance(joints[0]) + at.z).max() else 0.0
  Limb { part, joints, reach: farthest + 60.0 }
}

// Each toe narrows, and then swells into a pad.
fn toes(palm: Point, heading: F64, length: F64) -> List<List<Point>> {
  [2.0, 1.0, 0.0, -1.0, -2.0].map(place => {
    reach = polar(heading + place * 0.68, length * (1.0 - 0.02 * place * place))
    [(0.2, 30.0), (0.55, 24.0), (0.82, 36.0), (1.0, 38.0)].map(
      ((share, radius)) => (palm + reach * share).at_height(radius)
    )
  })
}

// How many times its first size the gecko is, after this many moults.
pub fn growth(revision: Int) -> F64 { 1.0 + growth_per_moult * F64(revision) }

// The picture shows growth only up to a point, or the mite would dwindle to nothing.
pub fn visible_growth(revision: Int) -> F64 {
  claim result <= 1.6

  min(growth(revision), 1.6)
}

pub fn millimeters(units: F64, revision: Int) -> F64 { units * first_scale * growth(revision) }

pub fn length_in_millimeters(revision: Int) -> F64 { millimeters(nose_to_tail, revision) }

// The height of the bare animal, which is negative off its coast.
pub fn height(point: Point) -> F64 {
  var highest = -200.0
  for each_limb in limbs {
    if point.distance(each_limb.joints[0]) > each_limb.reach { continue }
    spot = nearest(each_limb.joints, point)
    dome = (spot.at.z - spot.offset * spot.offset / spot.at.z) * each_limb.part.plumpness
    highest = smooth_max(highest, dome * (1.0 + ridges(each_limb.part, spot)))
  }

  highest
}

// The backbone, the ribs, the rings of the tail and the creases of the legs and toes.
fn ridges(part: Part, spot: Nearest) -> F64 {
  match part {
    :trunk => {
      on_tail = ease((spot.along - tail_start) / 200.0)
      backbone = ease(1.0 - spot.offset.abs() / 60.0) * (0.17 + 0.04 * (spot.along / 14.0).cos())
      ribs = 0.035 * (spot.along / 27.0).cos()
      (backbone + ribs) * (1.0 - on_tail) + 0.13 * (spot.along / 19.0).cos() * on_tail
    }
    :leg => 0.06 * (spot.along / 13.0).cos()
    :toe => 0.1 * (spot.along / 6.0).cos()
  }
}

// Like max, but it fills in the crease where two limbs meet.
fn smooth_max(a: F64, b: F64) -> F64 {
  overlap = max(22.0 - (a - b).abs(), 0.0)
  max(a, b) + overlap * overlap / 88.0
}
