import ../rules/helpers { moult_now, pass_until, reloaded, with_ink }

test "each mark has its own revision's score, even if the gecko was left licking its eye" {
  var survey = with_ink(Survey(1), 1358)
  moult_now(edit survey)
  survey = with_ink(survey, 5162)
  survey.tickle()
  pass_until(edit survey, now => now.moult.phase == :licking)
  book = reloaded(survey).book
  expect wording(book, 1).map(line => line.text) == ["REVISED", "24% CURSORY", "SEE REVISION B"]
  expect wording(book, 2).map(line => line.text) == ["REVISED", "95% DELICIOUS", "SEE REVISION C"]
}

expect wording(Book(), 3).map(line => line.text) == ["REVISED", "SEE REVISION D"]
