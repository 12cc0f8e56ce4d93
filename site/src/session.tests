import json
import test_tabs { BrowserTab, css, wait }
import ./controls
import ./helpers {
  begin, figure, heading, hold, save_of, saved_text, store_save, surveyed, wait_for_note,
}

with test_tabs

// This stands for another tab's work. It has two pins and a terrace, in its second skin.
const other_save: Str = embed "rules/first_save.json"

// Each way in which a player changes what's saved.
type Work = walk | pin | tear | new_gecko

fn carry_out(tab: BrowserTab, work: Work) {
  match work {
    :walk => hold(tab, "up", 1s)
    :pin => tab.press("p")
    :tear => {
      tab.press("t")
      wait(10s)
    }
    :new_gecko => {
      tab.click("Field manual")
      tab.click("New gecko")
      tab.click("Start again")
    }
  }
}

fn title_block(tab: BrowserTab) -> Text { tab.texts(css(".title-block"))[0] }

test "a tab that was left open catches up, and doesn't undo another's work" {
  set_time_limit(120s)
  first = begin()
  hold(first, "down", 500ms)
  second = begin()
  hold(second, "up", 3s)
  second.press("p")
  wait(3s)
  hold(first, "up", 500ms)
  expect figure(first, "pins") == "4"
}

test "a pin that was planted while the storage was full is saved once there's room" {
  set_time_limit(120s)
  tab = begin()
  tab.set_storage_full(true)
  tab.press("p")
  tab.set_storage_full(false)
  wait(3s)
  tab.reload()
  expect figure(tab, "pins") == "4"
}

test "any work outlasts a full storage, and is saved by the clock or on leaving" {
  set_time_limit(400s)
  tab = begin()
  hold(tab, "up", 500ms)
  wait(2s)
  before = saved_text(tab)
  tab.set_storage_full(true)
  work = Work.all[each(0..Work.all.size)]
  carry_out(tab, work)
  wait(2s)

  // The game goes on meanwhile. The manual then pauses it, so that there's nothing new to save.
  shown = title_block(tab)
  tab.press("up")
  tab.press("?")
  wait(2s)
  expect title_block(tab) == shown and saved_text(tab) == before

  tab.set_storage_full(false)
  if each(true, false) { wait(2s) } else { tab.hide() }
  expect saved_text(tab) != before
  tab.reload()
  expect title_block(tab) == shown
  expect (heading(tab) == "The moult is waiting") == (work == :tear)
}

test "a tab that was frozen while another was played doesn't save over the other's work" {
  set_time_limit(120s)
  tab = begin()
  hold(tab, "up", 500ms)
  tab.hide()
  tab.store(:local, "survey", other_save, is_heard: false)
  tab.show()
  hold(tab, "up", 500ms)
  tab.reload()
  expect figure(tab, "revision") == "B" and figure(tab, "pins") == "3"
}

test "whatever a tab does next, it keeps the gecko and scraps of a save that it didn't make" {
  set_time_limit(300s)
  (tab, is_heard) = (begin(), each(true, false))
  for next in 0..5 {
    // The tab has work of its own that it hasn't saved yet.
    tab.key_down("up")
    wait(500ms)
    other = Saved { ..json.decode<Saved>(other_save), seed: next }
    tab.store(:local, "survey", json.encode(other), is_heard: is_heard)
    match next {
      0 => wait(2s)
      1 => {
        tab.hide()
        tab.show()
      }
      2 => hold(tab, "left", 1s)
      3 => carry_out(tab, :pin)
      else => carry_out(tab, :tear)
    }

    tab.key_up("up")
    wait(2s)
    kept = save_of(tab)
    expect kept.seed == other.seed and other.scraps.all(scrap => kept.scraps.has(scrap))
  }
}

test "\"Plant pin\" in a tab that's behind doesn't pull the pin that another tab planted" {
  set_time_limit(120s)
  (first, second) = (begin(), begin())
  second.click("Plant pin")
  first.click("Plant pin")
  expect figure(first, "pins") == "4"
}

test "an order that's given to an outdated picture changes no pin and starts no moult" {
  set_time_limit(300s)
  tab = begin()
  keys =
    controls.commands.filter(it => it.id != :open_manual).map(it => it.keys.replace("plus", "+"))
  for seed, order in keys + ["Pull pin", "Tickle"] {
    other = Saved { ..json.decode<Saved>(other_save), seed }
    store_save(tab, other)
    if keys.has(order) { tab.press(order) } else { tab.click(order) }
    if order == "b" { tab.click("Close") }
    wait(2s)
    expect save_of(tab).pins == other.pins
    expect figure(tab, "pins") == "3" and heading(tab) == "Fresh country"
  }

  // Now that the picture is up to date, it obeys.
  tab.press("p")
  tab.press("t")
  expect figure(tab, "pins") == "4" and heading(tab) == "The ground has gone cloudy"
}

test "a moult in a window that was left alone doesn't cut short the one that's being played" {
  set_time_limit(200s)
  left = begin()
  left.press("t")
  wait(2s)
  played = begin()
  played.press("t")
  wait(4s)
  played.press("p")
  expect figure(played, "revision") == "A" and figure(played, "pins") == "4"
}

test "however busy the window that was left, the save is that of the one that was played last" {
  set_time_limit(400s)
  (left, played) = (begin(), begin())
  match each(0..3) {
    0 => left.key_down("left")
    1 => hold(left, "up", 1s)
    else => left.press("t")
  }

  played.press("down")
  for _ in 0..6 {
    wait(2s)
    saved = save_of(played).restore()
    expect played.texts(css("h1 small")) == ["Sheet {saved.land.seed}"]
    expect saved.revision() == 0 and saved.percent_surveyed() == surveyed(played)
  }
}

test "a place that was found just before moving to another window is found there too" {
  set_time_limit(120s)
  (first, second) = (begin(), begin())
  hold(first, "down", 1s)
  expect figure(first, "places") == "1/17"
  second.press("up")
  expect figure(second, "places") == "1/17"
}

test "two windows that are played by turns each go on from just where the other stopped" {
  set_time_limit(300s)
  tabs = [begin(), begin()]
  for n, work in [Work.walk, :walk, :pin, :new_gecko, :pin, :walk, :walk] {
    (tab, next) = (tabs[n % 2], tabs[1 - n % 2])
    carry_out(tab, work)
    next.press("up")
    expect title_block(next) == title_block(tab)
  }
}

test "a tab that catches up with a moult shows its strip, and waits for a step" {
  set_time_limit(300s)
  (first, other) = (begin(), begin())
  first.press("p")
  hold(first, "up", 9s)
  first.press("t")
  wait(31s)
  first.close()
  left = save_of(other)
  expect left.interruption?.moult.strips_eaten == 1 and left.strip.any(it => it.is_surveyed)

  // This tab now does the saving, so the save would show any change.
  other.press("p")
  wait(5s)
  expect heading(other) == "The moult is waiting" and figure(other, "pins") == "4"
  expect save_of(other) == left

  hold(other, "up", 1s)
  later = save_of(other)
  expect later.strip.size > left.strip.size and later.strip[..left.strip.size] == left.strip
}

test "hopping off in a tab that's behind only catches up" {
  set_time_limit(120s)
  tab = begin()
  tab.press("t")
  wait_for_note(tab, "Aerial survey")
  tab.reload()
  other = Saved { ..save_of(tab), seed: 7 }
  store_save(tab, other)
  tab.press("space")
  expect tab.texts(css("h1 small")) == ["Sheet 7"] and heading(tab) == "The moult is waiting"
  tab.press("space")
  expect heading(tab) == "Descending"
}

// A tab whose save has had one count edited by hand.
fn with_count(name: Str, count: Str) -> BrowserTab {
  tab = begin()
  edited = json.encode(Saved(Survey(3))).replace("\"{name}\":0", "\"{name}\":{count}")
  tab.store(:local, "survey", edited)
  tab.reload()
  tab
}

test "a save with 4,294,967,295 moults or gulps counts on, and is saved again" {
  set_time_limit(300s)
  name = each("revision", "times_swallowed")
  tab = with_count(name, "4294967295")
  tab.press("t")
  wait_for_note(tab, "Declined")

  // It runs clear of the other two strips.
  tab.key_down("up")
  wait_for_note(tab, "Revised")
  tab.key_up("up")
  expect (saved_text(tab) else "").contains("\"{name}\":4294967296")
  shown = title_block(tab)
  tab.reload()
  expect title_block(tab) == shown
}

test "a save is read up to a trillion moults or gulps, and beyond that a new gecko is saved" {
  set_time_limit(300s)
  name = each("revision", "times_swallowed")
  (count, is_read) = each(("1000000000000", true), ("1000000000001", false))
  tab = with_count(name, count)
  wait(1s)
  tab.press("p")
  tab.reload()
  expect (tab.texts(css("h1 small")) == ["Sheet 3"]) == is_read and figure(tab, "pins") == "4"
  expect (tab.stored(:local, "survey.unread") is none) == is_read
}

test "a save that's cut short gives a new gecko, and its text is kept" {
  set_time_limit(120s)
  tab = begin()
  tab.press("p")
  whole = saved_text(tab) else panic("the pin wasn't saved")
  cut_short = whole[..whole.size - 20]
  tab.store(:local, "survey", cut_short)
  tab.reload()
  expect heading(tab) == "Landfall" and figure(tab, "pins") == "5"
  tab.press("p")
  expect tab.stored(:local, "survey.unread") == cut_short
}
