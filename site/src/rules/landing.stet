// Where a swallowed mite is spat out.

// Chooses one of the named places, by its number.
pub fn landing_place(place_count: Size, found: [Size], roll: Size) -> Size {
  require place_count > 0
  claim result < place_count

  // It's somewhere new, for as long as anywhere is.
  claim if found.has(result) {
    every place in 0..place_count { found.has(place) }
  }

  first = roll % place_count
  for place in first..place_count {
    if not found.has(place) { return place }
  }

  for place in 0..first {
    if not found.has(place) { return place }
  }

  first
}

expect landing_place(4, [0, 2, 3], 6) == 1
expect landing_place(2, [0, 1], 7) == 1
