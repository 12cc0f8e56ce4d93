// The places that were found on an earlier visit, and the player's names for them.
import ../country/naming { Name, Naming }
import ../country/places { places }

pub type Findings { pub readonly found: List<Size>, pub readonly names: Map<Size, Name> }
  // A survey that takes these up needs the same to be true of its own.
  claim every n, place in @found {
    place < places.size and every earlier in 0..n { @found[earlier] != place }
  }
  claim every place, _ in @names { @found.has(place) }

// A place that doesn't exist, or that's listed again, is left out, and so is an unfound one's name.
pub fn Findings.new(listed: [Size], namings: [Naming]) -> Findings {
  var found = List<Size>()
  for place in listed {
    if place < places.size and not found.has(place) { found.push(place) }
  }

  var names = Map<Size, Name>()
  for given in namings {
    if found.has(given.place) { names[given.place] = given.name }
  }

  Findings { found, names }
}
