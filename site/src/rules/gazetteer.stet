// What the field book says of the places.
import ../country/places { places }
import ./survey { Survey }

pub data Entry { name: Text, remark: Text }

// Unless the player has named it, a place has its name in the revision whose skin or scrap lies on
// top there.
pub fn entry_for(survey: Survey, number: Size) -> Entry {
  place = places[number]
  if survey.names.get(number) is some(name) { return Entry { name, remark: place.remark } }
  cell = survey.land.cell_under(place.at) else panic("every place is on the gecko")
  Entry { name: place.name(survey.skin.top(cell).revision), remark: place.remark }
}

// There's an item for each place, which gives nothing away until that place has been found.
pub fn entries(survey: Survey) -> List<Entry?> {
  claim result.size == places.size
  claim every number, entry in result { (entry is not none) == survey.places_found.has(number) }
  claim every number, name in survey.names {
    result[number] is some(entry) and entry.name == name and entry.remark == places[number].remark
  }

  var listed = List<Entry?>()
  for number in 0..places.size {
    listed.push(if survey.places_found.has(number) { entry_for(survey, number) } else { none })
  }

  listed
}
