// The gazetteer. The Survey renames each place at every revision, as its suspicions grow.
import math { pi }
import ../geometry/space { Point, xy }
import ./anatomy

pub data Place { at: Point, angle: F64, size: F64, names: List<Text>, remark: Text }

pub fn Place.name(self, revision: Size) -> Text { @names[revision % @names.size] }

// `size` is the height of its letters, and `names` are separated by commas.
fn place(at: Point, angle: F64, size: F64, names: Str, remark: Str) -> Place {
  Place { at, angle, size, names: names.split(',').list().map(name => "{name.trim()}"), remark }
}

// A peninsula's name runs along it, the right way up.
fn peninsula(number: Size, names: Str, remark: Str) -> Place {
  toe = anatomy.five_peninsulas[number]
  angle = (toe[3] - toe[0]).angle()
  place(
    toe[0].toward(toe[3], 0.66),
    if angle.cos() < 0.0 { angle - pi } else { angle },
    12.0,
    names,
    remark,
  )
}

pub const places: List<Place> = [
  peninsula(0, "Cape First, First Toe?, Old Thumb", "A fine peninsula, quite unlike any other."),
  peninsula(1, "Cape Similar, Second Toe?, Cape Clinging", "Very like the one next to it."),
  peninsula(2, "Cape Likewise, Third Toe?, Middle Point", "The ground here is oddly adhesive."),
  peninsula(3, "Cape Ditto, Fourth Toe?, Sticky End", "The instruments have been checked."),
  peninsula(4, "Cape Again, Fifth Toe?, Little Piggy", "Five is a usual number of peninsulas."),
  place(
    xy(-345.0, -30.0),
    0.65,
    15.0,
    "Knee Deep, The Bend, Upper Hinge",
    "The name is traditional, and means nothing.",
  ),
  place(
    xy(-640.0, -235.0),
    -0.6,
    17.0,
    "The Haunches, Hip Downs, Pelvic Basin",
    "Firm country, with a spring in it.",
  ),
  place(
    xy(-60.0, -425.0),
    -0.07,
    22.0,
    "Great Dividing Ridge, Alleged Backbone, Vertebral Alps",
    "Its peaks are remarkably evenly spaced.",
  ),
  place(
    xy(-40.0, -200.0),
    -0.05,
    18.0,
    "The Breathing Plain, Rib Country, Cricket Ground",
    "It rises and falls. Tides are suspected.",
  ),
  place(
    xy(190.0, -540.0),
    0.14,
    16.0,
    "Hundred Domes, The Tubercles, Far Flank",
    "Volcanic, presumably. They are warm.",
  ),
  place(
    xy(640.0, -175.0),
    0.5,
    16.0,
    "Isthmus of Doubt, Neck of the Woods, The Scruff",
    "Continued on the next sheet, which is snoring.",
  ),
  place(
    xy(410.0, 240.0),
    -0.4,
    12.0,
    "Palm Beach, Handy Bay, The Mitten",
    "Five more peninsulas. No comment.",
  ),
  place(
    xy(820.0, -712.0),
    -0.2,
    12.0,
    "Far Reach, Arms Length, Other Hand",
    "On the one hand, it is much like the other.",
  ),
  place(
    xy(-990.0, -550.0),
    0.3,
    12.0,
    "The Foothills, Actual Foot, Heel Head",
    "Everything here has been seen before.",
  ),
  place(
    xy(-850.0, 430.0),
    1.25,
    18.0,
    "Fat of the Land, The Larder, Ring Country",
    "Rich deposits lie just below the surface.",
  ),
  place(
    xy(-250.0, 838.0),
    0.16,
    17.0,
    "The Long Goodbye, Detachable Spit, The Sequel",
    "Liable to come off if alarmed.",
  ),
  place(xy(500.0, 742.0), -0.48, 12.0, "Lands End, Tail End, Full Stop", "It twitches."),
]
