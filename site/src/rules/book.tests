import json
import ../country/sheet
import ../geometry/space { xy }
import ./helpers { moult_now, pass, pass_until, reloaded, tick, wake, walk_to, with_ink }
import ./notes { revision_letter }
import ./saved { Saved, SavedPlate }
import ./survey { Survey }

fn inked(fates: [Fate]) -> Int { fates.count(fate => fate is :loose | :pinned) }
fn counted(fates: [Fate]) -> Int { fates.count(fate => fate != :covered) }

// The plates' letters in order, with a star on the best.
fn contents(book: Book) -> Text {
  book.plates()
    .map(it => revision_letter(it.revision) + (if book.is_best(it) { "*" } else { "" }))
    .join(" ")
}

test "a mite that stays by one pin for ten moults fills ten plates, and the first never changes" {
  var survey = Survey(1), last_shown = 0
  pass(edit survey, 3)
  survey.use_pin()
  survey.tickle()
  while survey.revision() == 0 {
    expect survey.book.plates().is_empty()
    last_shown = survey.percent_surveyed()
    survey.advance(tick)
  }

  first = copy survey.book.latest[0]
  expect contents(survey.book) == "A*" and first.score == last_shown
  expect first.fates.count(fate => fate == :pinned) == 31

  pass_until(edit survey, now => now.moult.phase == :calm)
  for _ in 1..10 { moult_now(edit survey) }
  [a, b, c, ..] = survey.book.plates().reversed() else panic("plates are missing")
  expect a == first and contents(survey.book).replace("*", "") == "J I H G F E D C B A"
  expect [b, c].map(plate => (Int(plate.score), counted(plate.fates))) == [(5, 5402), (5, 5379)]
  for cell, fate in a.fates {
    if fate == :pinned {
      expect b.fates[cell] == :covered and c.fates[cell] == :covered
    }
  }

  expect survey.lookout() == 10 and survey.percent_surveyed() == 7
  expect inked(survey.fates()) == 386 and counted(survey.fates()) == 5281
}

test "after the first gulp, ink on old skin is for this plate, and on fresh skin for the next" {
  var survey = Survey(1)
  survey.tickle()
  walk_to(edit survey, xy(0.0, 300.0))
  pass_until(edit survey, now => now.moult.phase == :gulping)
  before = survey.fates()
  walk_to(edit survey, xy(0.0, -200.0))
  walk_to(edit survey, xy(0.0, 300.0))
  new_ink = survey.skin.plots
    .map(plot => plot.patch)
    .filter(patch => patch.surveyed_at is not none and before[patch.cell] == :blank)
  (on_old, on_fresh) =
    (new_ink.filter(it => it.revision == 0), new_ink.filter(it => it.revision == 1))
  expect on_old.size > 50 and on_fresh.size > 50
  expect inked(survey.fates()) == inked(before) + on_old.size

  pass_until(edit survey, now => now.moult.phase == :calm)
  expect inked(survey.fates()) >= on_fresh.size
  moult_now(edit survey)
  [b, a] = survey.book.plates() else panic("there should be two plates")
  expect on_old.all(it => a.fates[it.cell] == :loose and b.fates[it.cell] == :blank)
  expect on_fresh.all(it => a.fates[it.cell] == :blank and b.fates[it.cell] == :loose)
}

test "whichever phase a moult is left in, its plate is filed once, and is the same plate" {
  set_time_limit(120s)
  var survey = Survey(1)
  pass(edit survey, 3)
  survey.use_pin()
  walk_to(edit survey, xy(-100.0, sheet.north + 10.0))
  var stayed = copy survey
  moult_now(edit stayed)
  expect contents(stayed.book) == "A*"

  survey.tickle()
  while survey.moult.phase != :calm {
    var again = reloaded(reloaded(survey))
    again.steer(:heading(xy(0.0, -1.0)))
    pass_until(edit again, now => now.revision() == 1 and now.moult.phase == :calm)
    expect again.book == stayed.book
    phase = survey.moult.phase
    pass_until(edit survey, now => now.moult.phase != phase)
  }
}

// 3,260 scales are 60%, and 3,315 are 61%.
test "the book keeps the latest twelve and the best, and the earlier plate wins a tie" {
  set_time_limit(120s)
  var survey = Survey(1)
  for scales in [3260, 900, 3314] + List.filled_by(12, n => 3259 - n * 200) {
    survey = with_ink(survey, scales)
    moult_now(edit survey)
  }

  expect contents(survey.book) == "O N M L K J I H G F E D A*"
  expect reloaded(survey).book == survey.book
  survey = with_ink(survey, 3315)
  moult_now(edit survey)
  expect contents(survey.book) == "P* O N M L K J I H G F E"
  expect reloaded(survey).book == survey.book
}

test "the book has what a list of every score says that it should" (rolls: List<u8>) {
  var book = Book(), scores = List<Int>()
  for revision, roll in rolls {
    book.file(Plate(revision, List.filled_by(10, n => if n < roll % 11 {
      Fate.loose
    } else {
      :blank
    })))

    scores.push(Int(roll % 11) * 10)
    best = scores.find(scores.max() else 0)
    kept =
      List.filled_by(scores.size, n => revision - n).filter(n => n > revision - 12 or n == best)
    expect book.plates().map(it => (Int(it.revision), Int(it.score), book.is_best(it)))
      == kept.map(n => (n, scores[n], n == best))
  }
}

// The last version without a book wrote this, with the second strip in the air. Of the 1,818 scales
// that had been inked, the first strip had eaten 650.
const second_strip: [u8] = embed "second_strip.json"

test "an old save of a moult has an empty book, and files just the markings that it still has" {
  saved = json.decode<Saved>(second_strip)
  var survey = saved.restore()
  expect survey.book.plates().is_empty() and survey.percent_surveyed() == 21
  wake(edit survey)
  pass_until(edit survey, now => now.moult.phase == :calm)
  expect contents(survey.book) == "A*" and survey.book.latest[0].score == 21
  for cell, fate in survey.book.latest[0].fates {
    is_flying = saved.strip.any(patch => patch.cell == cell and patch.is_surveyed)
    expect (fate == :loose) == (is_flying or saved.surveyed.has(cell))
    expect (fate == :pinned) == saved.scraps.any(scrap => scrap.cell == cell)
  }
}

test "a plate that can't have been filed is left out of a save's book" {
  whole = "l".repeat(5433)
  plates = [(1, whole), (5, whole), (4, whole), (1, whole), (2, "l"), (3, "?" + whole)].map(
    ((revision, fates)) => SavedPlate { revision, fates }
  )
  var survey = Saved { ..Saved(Survey(1)), revision: 5, plates }.restore()
  moult_now(edit survey)
  expect contents(survey.book) == "F E B*"
}
