import ./helpers { tick }
import ./survey { Survey }

test "skin leaves the ground from where it lay, and ends up in the mouth" {
  var survey = Survey(1), lifted = 0, eaten = 0
  survey.tickle()
  while survey.moult.phase != :licking {
    for _ in 0..5 { survey.advance(tick) }
    if not survey.moult.has_hold() { continue }
    ribbon = survey.ribbon()
    for scale in survey.land.scales {
      if scale.seat.strip != survey.moult.strip { continue }
      if 0.0 < survey.moult.torn() - scale.seat.along < 10.0 {
        lifted += 1
        for corner in scale.corners {
          expect (ribbon.frame(scale).carry(corner) - corner).length() < 3.0
        }
      }

      if (survey.moult.eaten() - scale.seat.along).abs() < 10.0 {
        eaten += 1
        expect (ribbon.frame(scale).at - survey.head.mouth()).length() < 120.0
      }
    }
  }

  expect lifted > 100 and eaten > 100
}
