// The gecko's timetable. It goes from reaching to gulping once for each strip.
import json { Json }
import ../country/seams { Seat, Strip }

const tear_speed = 400.0
const reel_speed = 430.0

pub type Phase =
  | calm
  | clouding
  | reaching
  | peeling
  | sailing
  | reeling
  | gulping
  | licking
  | fetching
  | stamping
  | settling

pub type Moult {
  pub readonly phase: Phase = :calm,
  pub readonly seconds: F64 = 0.0,
  pub readonly strip: Strip = :near_side,
  pub readonly strips_eaten: Int = 0,
}

pub Phase is Json
pub Moult is Json

pub fn Moult.new() -> Moult { Moult {} }

fn Moult.duration(self) -> F64 {
  match @phase {
    :calm => 40.0
    :clouding => 4.5
    :reaching => if @strips_eaten == 0 { 4.0 } else { 2.5 }
    :peeling => @strip.length() / tear_speed
    :sailing => 5.0
    :reeling => @strip.length() / reel_speed
    :gulping => 1.3
    :licking => 3.6
    :fetching => 1.5
    :stamping | :settling => 2.0
  }
}

pub fn Moult.progress(self) -> F64 { min(@seconds / @duration(), 1.0) }

// How milky the old skin has turned, from 0 to 1.
pub fn Moult.cloudiness(self) -> F64 {
  match @phase {
    :calm | :settling => 0.0
    :clouding => @progress()
    else => 1.0
  }
}

// Whether the gecko has a strip in its mouth.
pub fn Moult.has_hold(self) -> Bool { @phase is :peeling | :sailing | :reeling }

// Whether the first tear has begun, and the last gulp isn't yet over.
pub fn Moult.is_shedding(self) -> Bool {
  @has_hold() or @phase == :gulping or (@phase == :reaching and @strips_eaten > 0)
}

// Whether the time before the first tear has begun to run out.
pub fn Moult.is_coming(self) -> Bool {
  match @phase {
    :calm => @seconds > 0.0
    :clouding => true
    :reaching => @strips_eaten == 0
    else => false
  }
}

// Whether a player who left now would come back to this point.
pub fn Moult.is_under_way(self) -> Bool { @is_coming() or @is_shedding() }

// Whether a gecko could have been left at this point. One that's read from a save might not.
pub fn Moult.can_resume(self) -> Bool {
  // The last moult's count stands until the next one reaches for its first strip.
  most_eaten = if @is_shedding() { Strip.all.size - 1 } else { Strip.all.size }
  @is_under_way() and 0 <= @strips_eaten <= most_eaten and 0.0 <= @seconds < @duration()
}

// Whether a shedding gecko's tear has been here, on this strip or on an earlier one.
pub fn Moult.has_torn(self, seat: Seat) -> Bool {
  strips_ago = (Int(@strip) - Int(seat.strip)).floor_mod(Strip.all.size)
  if strips_ago > 0 { return strips_ago <= @strips_eaten }
  @phase == :gulping or (@has_hold() and seat.along <= @torn())
}

// How far along the strip the tear has run. It carries on past the end, as that lifts clear.
pub fn Moult.torn(self) -> F64 {
  match @phase {
    :peeling => @seconds * tear_speed
    :sailing => @strip.length() + @seconds * tear_speed
    :reeling => @strip.length() * 2.0
    else => 0.0
  }
}

// How much of the strip's length is in the mouth.
pub fn Moult.eaten(self) -> F64 {
  if @phase == :reeling { @seconds * reel_speed } else { 0.0 }
}

pub fn Moult.tickle(edit self) {
  if @phase == :calm { @enter(:clouding) }
}

// A moult begins with the strip that's `underfoot`. Returns whether a new phase has begun.
pub fn Moult.advance(edit self, seconds: F64, underfoot: Strip) -> Bool {
  @seconds += seconds
  if @seconds < @duration() { return false }
  if @phase == :clouding {
    @strip = underfoot
    @strips_eaten = 0
  } else if @phase == :gulping {
    @strip = @strip.next()
    @strips_eaten += 1
  }

  is_hungry = @phase == :gulping and @strips_eaten < Strip.all.size
  @enter(if is_hungry { :reaching } else { Phase.all[(Int(@phase) + 1) % Phase.all.size] })
  true
}

// It's in a later phase of the same round, or else that much nearer to the end of this one.
pub spec fn has_moved_on(before: Moult, after: Moult, seconds: F64) -> Bool {
  if after.phase == before.phase {
    identical(after.seconds, before.seconds + seconds) and after.seconds < before.duration()
  } else {
    Int(after.phase) > Int(before.phase)
  }
}

fn Moult.enter(edit self, phase: Phase) {
  @phase = phase
  @seconds = 0.0
}

test "a moult takes each strip once, beginning underfoot, however much it's tickled" {
  var moult = Moult(), taken = List<Strip>()
  while moult.phase != :settling {
    moult.tickle()
    if moult.advance(0.5, :back) and moult.phase == :peeling { taken.push(moult.strip) }
  }

  expect taken == [:back, :far_side, :near_side]
}
