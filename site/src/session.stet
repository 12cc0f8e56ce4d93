// The survey that's under way on this page, and its save, which every tab shares.
import json
import storage
import ./country/naming { Name }
import ./rules/mite { Steering }
import ./rules/saved { Saved }
import ./rules/survey { Survey }

// A slow frame is played as several steps, none longer than this.
const longest_step = 0.05

live archive =
  storage.slot<Saved?>("survey", none, from_text: read_save, on.outside_change: fall_behind())

// A tab changes this as it begins to be played, so that the others stop saving at once.
live turn = storage.slot<Int>("turn", 0, on.outside_change: stand_down())

// A tab saves only while it's the one being played, so an idle tab can't undo another's work.
type Standing = idle | playing | overtaken
var standing = Standing.idle

pub var current = saved_or_new()

// This goes up whenever `current` is replaced by a different survey.
var edition = 0

pub live is_riding = @current.mite.footing is :riding(_)

// Whoever keeps something that suits just one survey, such as a picture, keeps one of these with
// it.
pub type Watch { edition_seen: Int }

pub fn Watch.new() -> Watch { Watch { edition_seen: current_edition() } }

// Whether the survey has been replaced since this was made, or last asked.
pub fn Watch.sees_new_survey(edit self) -> Bool {
  replace(edit @edition_seen, current_edition()) != current_edition()
}

fn current_edition() -> Int { @edition }

fn replace_survey(take survey: Survey) {
  @current = survey
  @edition += 1
}

// This is none if the text can't be read, and the slot then keeps that text under another key.
fn read_save(text: Str) -> Saved?? {
  saved = try json.try_decode<Saved?>(text)
  if saved?.is_readable() == false { none } else { some(saved) }
}

fn fresh_survey() -> Survey { Survey(Random.below(9000) + 1000) }
fn saved_or_new() -> Survey { @archive.value?.restore() else fresh_survey() }

pub fn start_again() {
  catch_up()
  take_turn()
  replace_survey(fresh_survey())
  save()
}

fn fall_behind() { @standing = :overtaken }

fn stand_down() {
  if @standing == :playing { @standing = :idle }
}

// A tab isn't told what others store while it's frozen, or kept for the Back button.
fn look_for_other_tabs() {
  @archive.read_again()
  @turn.read_again()
}

// Brings this tab up to date with any other. Returns whether it had been behind.
pub fn catch_up() -> ignorable Bool {
  look_for_other_tabs()
  if @standing != :overtaken { return false }
  replace_survey(saved_or_new())
  @standing = :idle
  true
}

// Makes this the tab that saves. It has to have caught up first, or it would undo another's work.
fn take_turn() {
  if @standing != :playing { @turn.set(@turn.value +% 1) }
  @standing = :playing
}

// This does nothing unless it's this tab's turn.
pub fn save() {
  look_for_other_tabs()
  if @standing != :playing { return }
  latest = Saved(@current)

  // The slot holds the last value that it was given, even if it couldn't store that.
  if @archive.value != latest or @archive.has_failed { @archive.set(latest) }
}

task save_now_and_then {
  loop {
    await sleep(2s)
    save()
  }
}

// Otherwise a reload would undo whatever has happened since the last save, such as a gulp.
task save_on_leaving {
  loop {
    await Window.wait_for(["pagehide", "visibilitychange"])
    save()
  }
}

// A walk suits any survey, so a tab that was behind both catches up and obeys.
pub fn set_off(steering: Steering) {
  require steering != :still

  catch_up()
  take_turn()
  @current.steer(steering)
}

// Stopping doesn't count as playing, so it leaves the turn with whichever tab has it.
pub fn stop_mite() { @current.steer(:still) }

// A tab that was behind only catches up, since an order that was meant for the old survey could do
// harm in the new.
fn obey_unless_behind(order: fn()) {
  was_behind = catch_up()
  take_turn()
  if not was_behind { order() }
}

pub fn use_pin() {
  obey_unless_behind(() => {
    @current.use_pin()
    save()
  })
}

pub fn tickle() { obey_unless_behind(() => @current.tickle()) }

pub fn hop() { obey_unless_behind(() => @current.hop()) }

// A name still suits a survey that another tab has taken further. Returns false if that tab has
// begun a new gecko instead.
pub fn rename(place: Size, name: Name?) -> Bool {
  seed = @current.land.seed
  catch_up()
  if @current.land.seed != seed or not @current.places_found.has(place) { return false }
  take_turn()
  @current.rename(place, name)
  save()
  true
}

pub fn advance(seconds: F64) {
  steps = (seconds / longest_step).ceil().to_int_clamped(0, 100)
  for _ in 0..steps { @current.advance(seconds / F64(steps)) }
}
