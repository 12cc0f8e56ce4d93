// The surveyor's running commentary, which also says what can be done next.
import ../country/anatomy
import ./gazetteer { entry_for }
import ./survey { Survey }

const seconds_of_interest = 5.0

// A heading is shown in capitals, unless it's a name that the player typed.
pub data Note { heading: Text, text: Text, keeps_case: Bool = false }

fn note(heading: Str, text: Str) -> Note { Note { heading, text } }

// Revisions are lettered from A to Z, and then from AA.
pub fn revision_letter(revision: Size) -> Text {
  letter = "{Char(u8(65 + revision % 26))}"
  if revision < 26 { letter } else { revision_letter(revision / 26 - 1) + letter }
}

pub fn field_note(survey: Survey) -> Note {
  if survey.is_waiting { return waiting_note(survey) }
  match survey.mite.footing {
    :walking => if survey.moult.phase == :calm { calm_note(survey) } else { moult_note(survey) }
    :riding(_) if survey.moult.phase == :reeling =>
      note("The map is getting shorter", "Hop off before the gulp, or see where it leads.")
    :riding(_) => note("Aerial survey", "The map has left the territory, with you aboard.")
    :falling(_) => note("Descending", "The parasol can be steered.")
    :swallowed => note("The interior", "Dark, damp and outside the terms of the contract.")
    :spat(_, _, _) => note("Declined", "Surveyors taste terrible. You have been reassigned.")
  }
}

// This goes beneath the note, whatever that says.
pub fn lookout_note(survey: Survey) -> Text? {
  layers = survey.lookout()
  if layers == 0 { return none }
  gain = if layers == 10 { "twice as far" } else { "{layers * 10}% further" }
  "Lookout: from {layers.with_noun("layer", "layers")} up, you survey {gain}."
}

fn waiting_note(survey: Survey) -> Note {
  var ways: List<Text> = ["Walk"]
  if survey.mite.footing is :riding(_) { ways.push("hop off") }
  if survey.pin_choice() is :plant(_) | :pull(_) { ways.push("use a pin") }
  if survey.is_ticklish() { ways.push("tickle") }
  note(
    if survey.moult.phase == :calm { "Welcome back" } else { "The moult is waiting" },
    "The country has kept your place. {any_of(ways)} to go on.",
  )
}

fn any_of(choices: [Text]) -> Text {
  last = choices.size - 1
  if last == 0 { choices[0] } else { "{choices[..last].join(", ")} or {choices[last]}" }
}

fn calm_note(survey: Survey) -> Note {
  if discovery(survey) is some(found) { return found }
  seconds = survey.moult.seconds
  if seconds > 32.0 {
    return note("Tremors", "The country appears to have an itch.")
  }

  if survey.revision() > 0 and seconds < 8.0 {
    length = anatomy.length_in_millimeters(survey.revision()).to_fixed(1)
    return note(
      "Fresh country",
      "{last_result(survey)}The country is now {length} mm long, and every figure is wrong. Begin again.",
    )
  }

  if seconds < 8.0 {
    return note(
      "Landfall",
      "You are the mite. Walk with the arrow keys, or click or tap where to go.",
    )
  }

  if survey.skin.pins.is_empty() {
    return note("Standing orders", "Plant a pin in any work that you would like to keep.")
  }

  if survey.pin_choice() == :none_left {
    return note("Out of pins", "Stand by one to pull it up. What it has saved will stay.")
  }

  if survey.revision() == 0 { return note("All quiet", "The geology is entirely normal.") }
  note("The survey continues", "Leave a pin in, and its terrace widens with the next few moults.")
}

fn moult_note(survey: Survey) -> Note {
  match survey.moult.phase {
    :clouding =>
      note("The ground has gone cloudy", "Weather, presumably. Pin down what you want to keep.")
    :reaching if survey.moult.strips_eaten == 0 =>
      note("A headland approaches", "Run clear onto the paper, or stay where you are for the ride.")
    :licking => note("Inspection", "The country licks its eye, the better to review your work.")
    :fetching | :stamping => note("Inspection", "It has reached a decision.")
    :settling => note("Revised", "{last_result(survey)}All earlier editions have been eaten.")
    else => discovery(survey) else note(
      "The map is being eaten",
      "Stand on cloudy ground to catch a ride. Pinned ground stays put.",
    )
  }
}

// The sentences that lead a note, if the last revision was scored. An old save's wasn't.
fn last_result(survey: Survey) -> Text {
  plate = survey.book.plate_of(Int(survey.revision()) - 1) else return ""
  scored = "Revision {revision_letter(plate.revision)} scores {plate.judgment()}"
  if not survey.book.is_best(plate) { return "{scored}. " }
  if survey.book.latest.size == 1 {
    "{scored}, the best so far. "
  } else {
    "{scored}, a new best. "
  }
}

fn discovery(survey: Survey) -> Note? {
  news = try survey.news
  if survey.seconds - news.at > seconds_of_interest { return none }
  entry = entry_for(survey, news.place)
  Note { heading: entry.name, text: entry.remark, keeps_case: survey.names.has(news.place) }
}

expect [0, 1, 25, 26, 27].map(n => revision_letter(n)) == ["A", "B", "Z", "AA", "AB"]
