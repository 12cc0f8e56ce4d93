// How the gecko judges a revision.

// What has become of one scale's skin in one revision. It's `covered` if an earlier revision's
// scrap lies over it. `loose` ink is on the ground, in the air or eaten, and `pinned` ink is on a
// scrap.
pub type Fate = covered | blank | loose | pinned

pub type Score = Int where 0 <= it <= 100

pub fn score_of(fates: [Fate]) -> Score {
  spec counted = fates.count(fate => fate != :covered)
  spec drawn = fates.count(fate => fate is :loose | :pinned)
  claim if counted == 0 {
    result == 100
  } else {
    result * counted <= 100 * drawn < (result + 1) * counted
  }

  // Full marks are for leaving nothing blank.
  claim (result == 100) == not fates.has(:blank)

  var inked = 0, blank = 0
  for fate in fates {
    match fate {
      :covered => continue
      :blank => blank += 1
      :loose | :pinned => inked += 1
    }
  }

  if blank == 0 { 100 } else { inked * 100 / (inked + blank) }
}

pub table verdict(score: Score) -> Str {
  0..=24  => "CURSORY"
  25..=69 => "ADEQUATE"
  70..=94 => "THOROUGH"
  else    => "DELICIOUS"
}

expect score_of([:covered, :covered]) == 100
expect score_of([:covered, :blank, :loose, :pinned]) == 66

test "a score is rounded down, and each verdict begins where it should" {
  (inked, stamped) = each(
    (0, "0% CURSORY"),
    (1358, "24% CURSORY"),
    (1359, "25% ADEQUATE"),
    (3803, "69% ADEQUATE"),
    (3804, "70% THOROUGH"),
    (5161, "94% THOROUGH"),
    (5162, "95% DELICIOUS"),
    (5432, "99% DELICIOUS"),
    (5433, "100% DELICIOUS"),
  )

  score = score_of(List.filled_by(5433, cell => if cell < inked { Fate.loose } else { :blank }))
  expect "{score}% {verdict(score)}" == stamped
}
