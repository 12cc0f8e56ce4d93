// Where the gecko's head is. Each phase of a moult moves it from one pose to the next.
import json { Json }
import math { pi }
import ../country/seams { Strip }
import ../country/sheet
import ../geometry/space { Point, ease, mix, polar, up }
import ./moult { Moult }

pub const skull_to_mouth = 510.0

// `gape` goes from 0 for a mouth that's shut to 1 for one that's wide open.
pub data Pose { skull: Point, heading: F64, gape: F64 = 0.0 }
pub Pose is Json

pub const asleep = Pose { skull: Point { x: 1340.0, y: 40.0, z: 25.0 }, heading: -0.25 }

pub fn Pose.mouth(self) -> Point { @skull + polar(@heading, skull_to_mouth) }

// `start` is the pose that the head was in when this phase began.
pub fn pose_during(moult: Moult, start: Pose) -> Pose {
  (goal, share) = (goal_of(moult), ease(progress_of_move(moult)))
  swing = if moult.phase is :stamping | :settling {
    (pi * moult.progress().pow(2.5)).sin()
  } else {
    0.0
  }

  Pose {
    skull: start.skull.toward(goal.skull, share) + up(swing * 300.0),
    heading: mix(start.heading, goal.heading, share) + tug(moult),
    gape: gape(moult),
  }
}

fn goal_of(moult: Moult) -> Pose {
  match moult.phase {
    :calm | :clouding => asleep
    :reaching => with_mouth_at(moult.strip.guide()[0], biting_heading(moult.strip))
    :peeling | :sailing | :reeling | :gulping => {
      bite = with_mouth_at(moult.strip.guide()[0], biting_heading(moult.strip))
      Pose { skull: bite.skull.toward(asleep.skull, 0.3) + up(130.0), heading: bite.heading }
    }
    :licking => Pose { skull: Point { x: 1170.0, y: 170.0, z: 110.0 }, heading: 1.65 }
    :fetching | :settling => with_mouth_at(sheet.stamp_pad + up(sheet.stamp_height), 0.95)
    :stamping => with_mouth_at(sheet.stamping_spot + up(sheet.stamp_height), 1.95)
  }
}

table biting_heading(strip: Strip) -> F64 {
  :near_side => 2.8
  :back      => 2.25
  :far_side  => -1.95
}

fn with_mouth_at(mouth: Point, heading: F64) -> Pose {
  Pose { skull: mouth - polar(heading, skull_to_mouth), heading }
}

// In a long phase, the head gets into place early and then stays there.
fn progress_of_move(moult: Moult) -> F64 {
  match moult.phase {
    :calm | :peeling => moult.seconds / 2.0
    :licking => moult.seconds / 1.2
    else => moult.progress()
  }
}

fn tug(moult: Moult) -> F64 {
  if moult.has_hold() { 0.07 * (moult.seconds * 4.0).sin() } else { 0.0 }
}

fn gape(moult: Moult) -> F64 {
  progress = moult.progress()
  match moult.phase {
    :reaching => ease((progress - 0.3) / 0.4) * ease((1.0 - progress) / 0.07)
    :reeling => 0.55 * (progress * pi * 8.0).sin().abs()
    :gulping => 0.6 * ease((progress - 0.6) / 0.25) * ease((1.0 - progress) / 0.1)
    :licking => 0.3 * ease(progress / 0.3) * ease((1.0 - progress) / 0.1)
    else => 0.0
  }
}

test "the mouth closes on each strip's corner, and the head never jumps" {
  var moult = Moult(), start = asleep, pose = asleep
  for _ in 0..20_000 {
    if moult.advance(0.01, :near_side) {
      start = pose
      if moult.phase == :peeling {
        expect (pose.mouth() - moult.strip.guide()[0]).length() < 1.0
      }
    }

    next = pose_during(moult, start)
    expect (next.mouth() - pose.mouth()).length() < 40.0
    pose = next
  }
}
