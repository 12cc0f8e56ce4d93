// Where a swallowed mite is spat out.
import ../country/places { places }
import ../geometry/space { Point }

// Places that are listed together lie close together, so each gulp moves this far down the list. It
// has no factor in common with their number, so every place gets its turn.
const places_per_gulp = 7

// The spot on the map where a mite is sent, after it has been swallowed this many times.
pub fn landing_spot(found: [Size], times_swallowed: Size) -> Point {
  claim is_interesting(result, found)

  roll = times_swallowed % places.size * places_per_gulp
  places[landing_place(places.size, found, roll)].at
}

// It's right at a named place, and at a new one unless they've all been found.
pub spec fn is_interesting(spot: Point, found: [Size]) -> Bool {
  any number, place in places {
    is_over(spot, place.at)
      and (not found.has(number) or every other in 0..places.size { found.has(other) })
  }
}

pub spec fn is_over(a: Point, b: Point) -> Bool { identical(a.x, b.x) and identical(a.y, b.y) }

// Chooses one of the named places, by its number.
pub fn landing_place(place_count: Size, found: [Size], roll: Size) -> Size {
  require place_count > 0
  claim result < place_count

  // It's somewhere new, for as long as anywhere is.
  claim if found.has(result) {
    every place in 0..place_count { found.has(place) }
  }

  first = roll % place_count
  for place in first..place_count {
    if not found.has(place) { return place }
  }

  for place in 0..first {
    if not found.has(place) { return place }
  }

  first
}

expect landing_place(4, [0, 2, 3], 6) == 1
expect landing_place(2, [0, 1], 7) == 1

test "in as many gulps as there are places, each has its turn" {
  spots = List.filled_by(places.size, gulps => landing_spot([], gulps))
  expect places.all(place => spots.has(place.at))
}
