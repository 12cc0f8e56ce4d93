// One whole survey, and what happens in it as time passes. It knows nothing about the page.
import json { Json }
import ../country/chart { Chart }
import ../country/land { Land }
import ../country/naming { Name, NamesByCell }
import ../country/places { places }
import ../country/seams { Strip }
import ../geometry/space { Point, xy }
import ./book { Book, Plate, files }
import ./findings { Findings }
import ./ground { surface }
import ./head { Pose, asleep, pose_during }
import ./landing { is_interesting, is_over, landing_spot }
import ./mite { Mite, Steering, cell_ridden, goes_toward }
import ./moult { Moult, has_moved_on }
import ./ribbon { Ribbon }
import ./score { Fate, Score, score_of }
import ./skin {
  Plot, Skin, adds_pin, fates_follow_ink, gains_no_ink, ink_leaves_only_for_strip, is_blank,
  keeps_scraps, loses_no_credit, names_follow_ink, pin_count, removes_pin, spares_skin_near_pins,
  strip_gains_only_from_ground,
}

pub const sight = 200.0
const landfall = xy(-310.0, 376.0)
const discovery_range = 55.0
const arms_length = 34.0

// Skin that's less than this far behind the tear is still low enough to take the mite with it.
const boarding_range = 60.0

// What the mite could do with a pin, where it is now.
pub type PinChoice = plant(cell: Size) | pull(index: Size) | none_left | nothing_to_pin

// The point at which a moult was left. The clock and the head give the strip its shape in the air.
pub data Interruption { moult: Moult, seconds: F64, head_at_start_of_phase: Pose, is_riding: Bool }
pub Interruption is Json

// How a survey was left, apart from its skin. `spot` is where the mite was on the map.
pub data Visit {
  spot: Point = landfall,
  findings: Findings = Findings([], []),
  times_swallowed: Size = 0,
  book: Book = Book(),
  interruption: Interruption? = none,
}

// A place that has just been found or named, and when by the survey's clock.
pub data News { place: Size, at: F64 }

pub type Survey {
  pub readonly land: Land,
  pub readonly skin: Skin,
  pub readonly mite: Mite,
  pub readonly seconds: F64 = 0.0,
  pub readonly places_found: List<Size> = [],
  // The player's names, by the place's number.
  pub readonly names: Map<Size, Name> = Map(),
  pub readonly news: News? = none,
  pub readonly times_swallowed: Size = 0,
  pub readonly book: Book = Book(),
  pub readonly moult: Moult = Moult(),
  // A moult that was left keeps still until the player walks, hops or uses a pin. Before the
  // first tear, tickling will do too.
  pub readonly is_waiting: Bool = false,
  pub readonly head: Pose = asleep,
  head_at_start_of_phase: Pose = asleep,
  // During a moult, the fresh skin already belongs to the next revision.
  chart: Chart,
  next_chart: Chart,
}
  claim @skin.plots.size == @land.scales.size
  // No skin is newer than the next revision.
  claim @next_chart.revision == @chart.revision + 1
  claim every plot in @skin.plots { plot.patch.revision <= @next_chart.revision }
  // Only revisions that are over have been filed.
  claim every plate in @book.latest { plate.revision < @chart.revision }
  // Skin is only in the air while the gecko has hold of it, which is when it's painted there.
  claim @moult.has_hold() or @skin.strip.is_empty()
  // It all comes from the strip that's being torn, and the ground that it left is still blank.
  claim every patch in @skin.strip {
    @land.scales[patch.cell].seat.strip == @moult.strip
      and patch.revision == @chart.revision
      and is_blank(@skin.plots[patch.cell])
  }
  // Whatever the gecko, the mite and the player do, no scrap is moved, lost or drawn over.
  claim every method { keeps_scraps(old @skin, @skin) }
  claim every method {
    every place in old @places_found { @places_found.has(place) }
  }
  // The places that have been found are real ones, and none is counted twice.
  claim every n, place in @places_found {
    place < places.size and every earlier in 0..n { @places_found[earlier] != place }
  }
  // Only a place that has been found has a name of the player's.
  claim every place, _ in @names { @places_found.has(place) }
  // No mite is still aboard once the gulp has begun, or still inside the gecko once it's over.
  claim if @mite.footing is :riding(_) { @moult.has_hold() }
  claim if @mite.footing == :swallowed { @moult.has_hold() or @moult.phase == :gulping }
  claim if @mite.footing is :spat(_, to, _) {
    is_over(to, landing_spot(@places_found, @times_swallowed)) and is_interesting(to, @places_found)
  }
  // Only a moult waits, and never with the mite falling, swallowed or spat.
  claim if @is_waiting {
    @moult.is_under_way() and @mite.footing is :walking | :riding(_)
  }

pub fn Survey.new(seed: Int) -> Survey {
  land = Land(seed)
  (skin, chart) = (Skin(land.scales.map(scale => scale.hex)), Chart(land, 0))
  Survey.resume(land, skin, chart, Visit {})
}

// The living skin has to be of the chart's revision, except where an interrupted moult has torn it.
pub fn Survey.resume(
  take land: Land,
  take skin: Skin,
  take chart: Chart,
  take visit: Visit,
) -> Survey {
  require visit.book.can_file(chart.revision)
  require skin.plots.size == land.scales.size
  require visit.interruption?.moult.is_under_way() else true
  require skin.plots.all(plot => plot.patch.revision <= chart.revision + 1)
  require skin.strip.all(patch => {
    visit.interruption is some(left)
      and left.moult.has_hold()
      and land.scales[patch.cell].seat.strip == left.moult.strip
      and patch.revision == chart.revision
      and skin.needs_survey(patch.cell)
  })

  claim identical(result.skin, skin) and result.is_waiting == (visit.interruption is not none)
  claim if visit.interruption is some(left) { identical(result.moult, left.moult) }

  Visit { spot, findings, times_swallowed, book, interruption } = take visit
  mite = Mite { at: surface(land, skin, spot) }
  next_chart = Chart(land, chart.revision + 1)
  (moult, start) =
    (interruption?.moult else Moult(), interruption?.head_at_start_of_phase else asleep)
  var survey = Survey {
    land,
    skin,
    mite,
    seconds: interruption?.seconds else 0.0,
    places_found: findings.found,
    names: findings.names,
    times_swallowed,
    book,
    moult,
    is_waiting: interruption is not none,
    head: pose_during(moult, start),
    head_at_start_of_phase: start,
    chart,
    next_chart,
  }

  if interruption is some(left) and left.is_riding { survey.put_aboard(spot) }
  survey
}

// Seats the mite on the skin that lay at this spot, if that's in the air.
fn Survey.put_aboard(edit self, spot: Point) {
  cell = @land.cell_under(spot) else return
  if not @skin.strip.any(patch => patch.cell == cell) { return }
  seat = @land.relief.grounded(spot)
  @mite = Mite { at: @ribbon().frame(@land.scales[cell]).carry(seat), footing: :riding(seat) }
}

// Where the moult would be taken up again, if the player left now.
pub fn Survey.interruption(self) -> Interruption? {
  if not @moult.is_under_way() { return none }
  Interruption {
    moult: @moult,
    seconds: @seconds,
    head_at_start_of_phase: @head_at_start_of_phase,
    is_riding: @mite.footing is :riding(_),
  }
}

pub fn Survey.revision(self) -> Size { @chart.revision }

// Until the first moult, nothing gives away what kind of country this is.
pub fn Survey.is_secret(self) -> Bool { @revision() == 0 and @moult.phase is :calm | :clouding }

// What has become of each scale in this revision, so far.
pub fn Survey.fates(self) -> List<Fate> { @skin.plots.map(plot => plot.fate(@revision())) }

pub fn Survey.percent_surveyed(self) -> Score { score_of(@fates()) }

// This revision's plate, as it would be if it were filed now.
pub fn Survey.plate(self) -> Plate {
  claim every cell, plot in @skin.plots { result.names_on(cell) == plot.names(@revision()) }

  var names = NamesByCell()
  for cell, plot in @skin.plots {
    invariant every done, _ in names { done < cell }
    invariant every done in 0..cell {
      (names.get(done) else []) == @skin.plots[done].names(@revision())
    }

    used = plot.names(@revision())
    if not used.is_empty() { names[cell] = used }
  }

  Plate(@revision(), @fates(), names: names)
}

// The height in layers of the step that the mite stands on, which is 0 if it isn't on a scrap.
pub fn Survey.lookout(self) -> Int {
  if @mite.footing != :walking { return 0 }
  @skin.height(@land.cell_under(@mite.at) else return 0)
}

pub fn Survey.ribbon(self) -> Ribbon { Ribbon(@moult, @head.mouth(), @seconds) }

pub fn Survey.steer(edit self, steering: Steering) {
  spec is_waiting = old @is_waiting and steering == :still
  claim identical(self, Survey { ..old self, mite: Mite { ..old @mite, steering }, is_waiting })

  @mite.steering = steering
  if steering != :still { @is_waiting = false }
}

pub fn Survey.pin_choice(self) -> PinChoice {
  if @mite.footing != :walking { return :nothing_to_pin }
  if @skin.pins.find_where(pin => pin.hex.center().distance(@mite.at) < arms_length)
      is some(index) {
    return :pull(index)
  }

  cell = @land.cell_under(@mite.at) else return :nothing_to_pin
  if @skin.pins.size < pin_count { :plant(cell) } else { :none_left }
}

pub fn Survey.use_pin(edit self) {
  // It does what the button offers, to one pin. That ends any wait, and changes nothing else.
  claim match old @pin_choice() {
    :plant(cell) => adds_pin(cell, old @skin, @skin)
    :pull(index) => removes_pin(index, old @skin, @skin)
    :none_left | :nothing_to_pin => identical(@skin.pins, old @skin.pins)
  }

  claim identical(@skin.plots, old @skin.plots) and identical(@skin.strip, old @skin.strip)
  spec is_waiting = old @is_waiting and old @pin_choice() is :none_left | :nothing_to_pin
  claim identical(self, Survey { ..old self, skin: @skin, is_waiting })

  match @pin_choice() {
    :plant(cell) => _ = @skin.plant_pin(cell)
    :pull(index) => @skin.pull_pin(index)
    :none_left | :nothing_to_pin => return
  }

  @is_waiting = false
}

pub fn Survey.hop(edit self) {
  // Only a rider can hop, so there's no hopping out of the gecko's mouth or its spit.
  claim old @mite.footing is :riding(_) or identical(self, old self)
  claim if old @mite.footing is :riding(_) { @mite.footing is :falling(_) and not @is_waiting }
  claim identical(self, Survey { ..old self, mite: @mite, is_waiting: @is_waiting })

  if @mite.footing is :riding(_) { @is_waiting = false }
  @mite.hop()
}

pub fn Survey.is_ticklish(self) -> Bool {
  @moult.phase == :calm or (@is_waiting and @moult.is_coming())
}

pub fn Survey.tickle(edit self) {
  claim identical(@skin, old @skin) and identical(@mite, old @mite)
  claim identical(@book, old @book) and @revision() == old @revision()

  // It ends a wait before the first tear. Unless the gecko is calm, that's all that it does.
  spec is_waiting = old @is_waiting and old @moult.is_shedding()
  claim @is_waiting == is_waiting
  claim old @moult.phase == :calm or identical(self, Survey { ..old self, is_waiting })

  if not @is_ticklish() { return }
  @is_waiting = false
  if @moult.phase != :calm { return }
  @moult.tickle()
  @head_at_start_of_phase = @head
}

// With no name, the place goes back to the Survey's own.
pub fn Survey.rename(edit self, place: Size, name: Name?) {
  require @places_found.has(place)
  claim @names.get(place) == name
  claim every other: Size {
    other == place or @names.get(other) == (old @names).get(other)
  }

  // It changes no ink, plate, score, discovery or clock, and ends no wait.
  claim identical(self, Survey { ..old self, names: @names, news: @news })

  if name is some(given) { @names[place] = given } else { _ = @names.swap_remove(place) }
  @news = News { place, at: @seconds }
}

// Whether this scale still has the skin that the next moult takes, or the one that's under way.
pub fn Survey.is_old(self, cell: Size) -> Bool { @skin.plots[cell].patch.revision == @revision() }

// The claims are grouped under the rules in README.md that they serve.
pub fn Survey.advance(edit self, seconds: F64) {
  // The strip carries exactly the markings that vanished from the ground.
  claim ink_leaves_only_for_strip(old @skin, @skin)
  claim strip_grows_until_gulp(old self, self)
  claim if old @is_waiting { keeps_still(old self, self) }

  // Pinned scraps stay where you saved them. Survey's claim on every method has the scraps.
  claim identical(@skin.pins, old @skin.pins)
  claim spares_skin_near_pins(old @skin, @skin)

  // A plate has exactly the markings that were carried off or pinned, and never changes.
  claim fates_follow_ink(old @revision(), old @skin, @skin)
  claim only_stamp_changes_book(old self, self)

  // A score counts all of a revision's ink.
  claim loses_no_credit(old @revision(), old @skin, @skin)
  claim @mite.footing == :walking or gains_no_ink(old @skin, @skin)

  // Naming a place changes nothing else, such as the names in ink that's already down.
  claim names_follow_ink(old @revision(), old @skin, @skin)

  // Being swallowed only gets you spat out somewhere interesting.
  claim heads_for_landing(old self, self, seconds)
  claim gulp_goes_on(old self, self, seconds)
  claim lands_somewhere_interesting(old self, self)

  if @is_waiting {
    if @mite.footing == :walking { @find_places() }
    return
  }

  @seconds += seconds
  @advance_moult(seconds * @gecko_pace())
  @head = pose_during(@moult, @head_at_start_of_phase)
  if @moult.has_hold() { @tear() }

  // The strip is settled by now, and saying so spares the prover a long search.
  prove strip_grows_until_gulp(old self, self)
  @move_mite(seconds)
  if @mite.footing == :walking {
    @survey_the_view()
    @find_places()
  }
}

// The strip gains only skin from the ground, and loses none until the gulp takes it all.
spec fn strip_grows_until_gulp(before: Survey, after: Survey) -> Bool {
  if before.moult.phase == :reeling and after.moult.phase == :gulping {
    after.skin.strip.is_empty()
  } else {
    strip_gains_only_from_ground(before.skin, after.skin)
  }
}

// Nothing has moved and nothing has been drawn. A place underfoot may still have been found.
spec fn keeps_still(before: Survey, after: Survey) -> Bool {
  identical(after, Survey { ..before, places_found: after.places_found, news: after.news })
}

// The stamp ends a revision and files its plate. Nothing else changes the book.
spec fn only_stamp_changes_book(before: Survey, after: Survey) -> Bool {
  if before.moult.phase == :stamping and after.moult.phase == :settling {
    is_revised(before, after)
  } else {
    after.revision() == before.revision() and identical(after.book, before.book)
  }
}

// It's the next revision, and the last one's plate has been filed with the fate of each scale.
spec fn is_revised(before: Survey, after: Survey) -> Bool {
  after.revision() == before.revision() + 1
    and after.book.latest.first() is some(plate)
    and files(plate, before.book, after.book)
    and plate.revision == before.revision()
    and plate.fates.size == before.skin.plots.size
    and every cell, plot in before.skin.plots { plate.fates[cell] == plot.fate(plate.revision) }
    and every cell, plot in before.skin.plots { plate.names_on(cell) == plot.names(plate.revision) }
}

// A swallowed mite goes on its way to the landing spot, and its flight doesn't stall.
spec fn heads_for_landing(before: Survey, after: Survey, seconds: F64) -> Bool {
  spot = landing_spot(before.places_found, before.times_swallowed)
  goes_toward(spot, before.mite, after.mite, seconds)
}

// For as long as the mite is inside the gecko, the moult doesn't stall.
spec fn gulp_goes_on(before: Survey, after: Survey, seconds: F64) -> Bool {
  if before.mite.footing == :swallowed and after.mite.footing == :swallowed {
    has_moved_on(before.moult, after.moult, seconds * before.gecko_pace())
  }
}

spec fn lands_somewhere_interesting(before: Survey, after: Survey) -> Bool {
  if before.mite.footing is :swallowed | :spat(_, _, _) and after.mite.footing == :walking {
    is_interesting(after.mite.at, before.places_found)
  }
}

fn Survey.move_mite(edit self, seconds: F64) {
  proved require not @is_waiting

  // Being swallowed costs the mite none of its drawing, pins or discoveries.
  claim identical(@skin, old @skin) and identical(@places_found, old @places_found)

  // With this repeated here, the proof of `advance` is quicker.
  claim heads_for_landing(old self, self, seconds)

  if @is_lifting_mite() { @mite.become(:riding(@land.relief.grounded(@mite.at))) }
  match @mite.footing {
    :riding(spot) if @is_eaten(cell_ridden(@land, spot)) =>
      swallow(edit @mite, edit @times_swallowed)
    :riding(_) => @mite.ride(seconds, @land, @skin, @ribbon())
    :swallowed => @mite.at = @head.mouth()
    else => @mite.advance(seconds, @land, @skin)
  }
}

fn Survey.is_lifting_mite(self) -> Bool {
  if @mite.footing != :walking or not @moult.has_hold() { return false }
  cell = @land.cell_under(@mite.at) else return false
  @moult.torn() - @land.scales[cell].seat.along < boarding_range
    and @skin.strip.any(patch => patch.cell == cell)
}

fn Survey.is_eaten(self, cell: Size) -> Bool { @land.scales[cell].seat.along < @moult.eaten() }

fn swallow(edit mite: Mite, edit times_swallowed: Size) {
  mite.become(:swallowed)
  times_swallowed += 1
}

// The gecko sleeps until it's walked on, and hurries through a strip that has no passenger.
fn Survey.gecko_pace(self) -> F64 {
  claim @moult.phase == :calm or result >= 1.0

  match @moult.phase {
    :calm if @moult.seconds == 0.0 and @mite.steering == :still => 0.0
    :sailing | :reeling if @mite.footing is not :riding(_) => 2.0
    else => 1.0
  }
}

fn Survey.strip_underfoot(self) -> Strip {
  cell = @land.cell_under(@mite.at) else return :near_side
  @land.scales[cell].seat.strip
}

fn Survey.advance_moult(edit self, seconds: F64) {
  proved require not @is_waiting

  if not @moult.advance(seconds, @strip_underfoot()) { return }
  @head_at_start_of_phase = @head
  if @moult.phase == :gulping {
    @skin.gulp()
    if @mite.footing is :riding(_) { swallow(edit @mite, edit @times_swallowed) }
  } else if @mite.footing == :swallowed {
    @mite.become(:spat(@head.mouth(), landing_spot(@places_found, @times_swallowed), 0.0))
  }

  if @moult.phase == :settling { @revise() }
}

fn Survey.revise(edit self) {
  proved require @skin.strip.is_empty()

  // The proof of `advance` needs this.
  claim is_revised(old self, self)

  (plate, following) = (@plate(), Chart(@land, @revision() + 2))
  @chart = replace(edit @next_chart, following)
  @book.file(plate)
  @skin.settle(@land)
}

fn Survey.tear(edit self) {
  proved require @moult.has_hold()

  // The proof of `advance` needs these claims, which sum up the loop.
  claim ink_leaves_only_for_strip(old @skin, @skin)
  claim strip_gains_only_from_ground(old @skin, @skin)
  claim fates_follow_ink(@revision(), old @skin, @skin)
  claim names_follow_ink(@revision(), old @skin, @skin)
  claim every cell, plot in old @skin.plots {
    identical(@skin.plots[cell], plot)
      or (plot.patch.revision == @revision() and @skin.plots[cell].patch.surveyed_at is none)
  }

  claim identical(@skin.pins, old @skin.pins)
    and identical(self, Survey { ..old self, skin: @skin })

  torn = @moult.torn()
  for cell, scale in @land.scales {
    invariant every later in cell..@skin.plots.size {
      identical(@skin.plots[later], (old @skin).plots[later])
    }

    if scale.seat.strip == @moult.strip and scale.seat.along <= torn and @is_old(cell) {
      @skin.peel(cell)
    }
  }
}

fn Survey.chart_for(self, cell: Size) -> read Chart {
  if @is_old(cell) { @chart } else { @next_chart }
}

fn Survey.survey_the_view(edit self) {
  // The proof of `advance` needs these claims, which sum up the loop.
  claim every cell, plot in old @skin.plots { is_blank(plot) or identical(@skin.plots[cell], plot) }
  claim every cell, was in old @skin.plots {
    now = @skin.plots[cell]
    identical(now, Plot { ..was, patch: now.patch }) and now.patch.revision == was.patch.revision
  }

  claim identical(@skin.strip, old @skin.strip) and identical(@skin.pins, old @skin.pins)

  // At landfall, the drawing spreads outward from the mite. Each layer underfoot adds a tenth.
  range = min(@seconds * 110.0, sight) * F64(10 + @lookout()) / 10.0
  for cell, scale in @land.scales {
    if scale.center.distance(@mite.at) < range and @skin.needs_survey(cell) and not @is_damp(cell) {
      names = @chart_for(cell).names_near(@land, cell, @names)
      @skin.survey(cell, @chart_for(cell).ink(@land, cell, names: names), @seconds, names: names)
    }
  }
}

// Fresh skin takes no ink until its strip has been eaten, so that the gap in the map can be seen.
fn Survey.is_damp(self, cell: Size) -> Bool {
  @moult.has_hold() and @land.scales[cell].seat.strip == @moult.strip and not @is_old(cell)
}

fn Survey.find_places(edit self) {
  proved require @mite.footing == :walking

  for number, place in places {
    if place.at.distance(@mite.at) < discovery_range and not @places_found.has(number) {
      @places_found.push(number)
      @news = News { place: number, at: @seconds }
    }
  }
}
