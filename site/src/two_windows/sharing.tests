// Two windows share one saved tank, and a browser can be slow to tell one what the other has saved.
import json
import test_tabs { BrowserTab, css, open_tab, wait }
import ../helpers {
  add_routine, plan_day, planned_marks, saved_tank, text_of, with_growing_hatchling,
}
import ../rules/care { Care }
import ../rules/diary { Routine }
import ../rules/tank { Tank }

with test_tabs

type Deed = chill | grow | finish | hatch | release | plan | routine | clear | undo

// The wild snails, with Winkle and Nerita at day 0, each with a feast planned for day 200.
fn two_hatchlings() -> Tank {
  var tank = Tank()
  for egg in tank.lay_clutch(1, 2, 0)[..2] { _ = tank.hatch(egg) }
  for id in [6, 7] {
    _ = tank.plan(id, Routine { care: :feast, first: 200, last: 200 })
  }

  tank
}

fn window_showing(name: Str) -> BrowserTab {
  tab = open_tab("/")
  tab.store(:unsent, "tank", json.encode(two_hatchlings()))
  tab.type("Pace", "Slow")
  tab.click(name)
  tab
}

// Undo needs a change of this window's to take back, so this plans a fast in place of the feast.
fn get_ready(tab: BrowserTab, deed: Deed) {
  if deed == :undo { plan_day(tab, "fast", "200") }
}

// Growing is left running, and its first day comes within the wait.
fn ask_for(tab: BrowserTab, deed: Deed) {
  steps: List<Text> = match deed {
    :chill => ["Chill"]
    :grow => ["Grow"]
    :finish => ["Finish"]
    :hatch => ["Breed", "Hatch: egg 1"]
    :release => ["Release", "Let it go"]
    :clear => ["Clear plan", "Clear it"]
    :undo => ["Undo"]
    :plan | :routine => []
  }

  if deed == :plan { plan_day(tab, "fast", "200") }
  if deed == :routine { add_routine(tab, "Chill", 100, 100, 300) }
  for step in steps { tab.click(step) }
  wait(600ms)
}

// Each bred snail's id and age.
fn ages(tank: Tank) -> List<(Int, Int)> {
  tank.snails[6..].map(snail => (Int(snail.id), Int(snail.diary.age)))
}

// What the deed should do to the ages, when it's done with this snail on show.
fn after(before: [(Int, Int)], deed: Deed, id: Int, new_id: Int) -> List<(Int, Int)> {
  match deed {
    :chill | :grow => before.map(((it, age)) => (it, if it == id { age + 1 } else { age }))
    :finish => before.map(((it, age)) => (it, if it == id { 360 } else { age }))
    :hatch => before + [(new_id, 0)]
    :release => before.filter(((it, _)) => it != id)
    :plan | :routine | :clear | :undo => before
  }
}

// The care that a snail has for day 200, which shows each deed that the ages don't.
fn day_200(tank: Tank, id: Int) -> Care? { tank.get(id).map(snail => snail.diary.care_due(200)) }

table day_200_after(deed: Deed) -> Care? {
  :plan    => :fast
  :routine => :chill
  :clear   => :graze
  :release => none
  else     => :feast
}

// Has a window do something, and then holds back its save, which this returns. Until that's stored
// again, the tank looks as it would to a window that the news hasn't reached.
fn hold_back(tab: BrowserTab, deed: fn()) -> Text {
  before = json.encode(saved_tank(tab))
  deed()
  news = json.encode(saved_tank(tab))
  tab.store(:unsent, "tank", before)
  news
}

// What one window does, and then what the other does. Every deed has a turn in each place.
const turns: List<(Deed, Deed)> = [
  (:chill, :finish), (:grow, :hatch), (:finish, :release), (:hatch, :plan), (:release, :routine),
  (:plan, :clear), (:routine, :chill), (:clear, :grow), (:routine, :undo), (:undo, :plan),
]

expect Deed.all.all(deed => turns.any(turn => turn.0 == deed) and turns.any(turn => turn.1 == deed))

test "whatever two windows do, neither saves over the other while the news is on its way" {
  set_time_limit(120s)
  (earlier, later) = turns[each(0..turns.size)]
  (first, second) = (window_showing("Winkle"), window_showing("Nerita"))
  get_ready(first, earlier)
  get_ready(second, later)
  before = saved_tank(second)
  news = hold_back(first, () => {
    ask_for(first, earlier)
    if earlier == :grow { first.click("Pause") }
  })

  ask_for(second, later)
  expect saved_tank(second) == before

  second.store(:unsent, "tank", news)
  wait(100ms)
  between = after(ages(two_hatchlings()), earlier, 6, new_id: 8)
  expect ages(saved_tank(second)) == after(between, later, 7, new_id: 8)
  expect [6, 7].map(id => day_200(saved_tank(second), id)) == [earlier, later].map(day_200_after)
}

test "a window that waits in vain says so, and does nothing, then or later" {
  set_time_limit(120s)
  refusal = "Another window is still saving your snails, so that wasn't done. Please try again."
  (first, second) = (window_showing("Winkle"), window_showing("Nerita"))
  news = hold_back(first, () => ask_for(first, :chill))
  ask_for(second, each(Deed.grow, Deed.hatch, Deed.plan))
  expect not second.is_visible(refusal)
  wait(3s)
  expect second.texts(css("[data-kind=error]")).size == 1 and second.is_visible(refusal)

  second.store(:unsent, "tank", news)
  wait(1s)
  expect ages(saved_tank(second)) == [(6, 1), (7, 0)] and day_200(saved_tank(second), 7) == :feast
}

test "presses that wait are done in order, to the snail that was on show, and Pause drops a day" {
  set_time_limit(120s)
  (first, second) = (window_showing("Winkle"), window_showing("Nerita"))
  news = hold_back(first, () => ask_for(first, :chill))
  ask_for(second, :grow)
  for step in ["Pause", "Fast", "Feast", "Finish", "Pip"] {
    second.click(step)
    wait(7ms)
  }

  second.store(:unsent, "tank", news)
  wait(100ms)
  tank = saved_tank(second)
  expect [1, 2, 3].map(day => tank.newest().diary.care_on(day)) == [:fast, :feast, :graze]
  expect ages(tank) == [(6, 1), (7, 360)] and text_of(second, "#age") == "Day 150 of 360"
}

test "a change that comes to nothing doesn't hold up another window" {
  set_time_limit(120s)
  (first, second) = (window_showing("Winkle"), window_showing("Nerita"))
  for step in ["Finish", "Breed from Winkle"] { first.click(step) }
  var tank = saved_tank(first)
  tank.release(6)
  first.store(:unsent, "tank", json.encode(tank), is_heard: false)
  first.click("Hatch: egg 1")
  second.click("Chill")
  expect ages(saved_tank(second)) == [(7, 1)]
}

test "a chill for Pip keeps a hatchling that this window hasn't heard of" {
  tab = open_tab("/")
  for step in ["Breed", "Hatch: egg 1", "Pip"] { tab.click(step) }
  var tank = saved_tank(tab)
  expect tank.hatch(tank.lay_clutch(1, 2, 0)[0]) == 7
  tab.store(:unsent, "tank", json.encode(tank), is_heard: false)
  tab.click("Chill")
  expect text_of(tab, ".stage h2, #age") == "Pip | Day 151 of 360"
  expect saved_tank(tab).snails.map(snail => snail.name())[5..] == ["Pip", "Winkle", "Nerita"]
}

test "a window that missed another's hatchling keeps it, and doesn't reuse its name" {
  tab = with_growing_hatchling()
  tab.click("Breed")
  var tank = saved_tank(tab)
  expect tank.hatch(tank.lay_clutch(1, 2, 0)[0]) == 7
  tab.store(:unsent, "tank", json.encode(tank), is_heard: false)
  tab.click("Hatch: egg 2")
  expect tab.texts(css(".shelf b"))[..3] == ["Olive", "Nerita", "Winkle"]
  expect text_of(tab, ".stage h2, #descent") == "Olive | Generation 1, from Tamsin and Damson"
}

test "each deed changes only its own snail, in the tank as it was last saved" {
  set_time_limit(120s)
  deed = Deed.all[each(0..Deed.all.size)]
  tab = window_showing("Winkle")
  get_ready(tab, deed)

  // Unheard by this window, another gives both hatchlings a day, finishes Pip and hatches a third.
  var last_saved = saved_tank(tab)
  for id in [6, 7] { last_saved.care_for(id, :feast) }
  last_saved.follow(5, 360)
  expect last_saved.hatch(last_saved.lay_clutch(0, 3, 0)[0]) == 8
  tab.store(:unsent, "tank", json.encode(last_saved), is_heard: false)

  ask_for(tab, deed)
  tank = saved_tank(tab)
  expect ages(tank) == after(ages(last_saved), deed, 6, new_id: 9)
  expect day_200(tank, 6) == day_200_after(deed)
  expect last_saved.snails.all(snail => snail.id == 6 or tank.get(snail.id) == snail)
}

// The first window does something to Pip, and the second plans a chill before the news arrives.
fn chill_unaware(first: BrowserTab, second: BrowserTab, day: Str, deed: fn()) {
  news = hold_back(first, deed)
  plan_day(second, "chill", day)
  wait(200ms)
  second.store(:unsent, "tank", news)
  wait(100ms)
}

test "two windows' plans are both kept, and a day that the other has printed is refused" {
  set_time_limit(120s)
  (first, second) = (open_tab("/"), open_tab("/"))
  first.store(:unsent, "tank", json.encode(Tank()))
  chill_unaware(first, second, "210", () => plan_day(first, "fast", "200"))
  for tab in [first, second] {
    expect planned_marks(tab) == ["Fast planned for day 200", "Chill planned for day 210"]
  }

  chill_unaware(first, second, "151", () => first.click("Graze"))
  refusal = "Day 151 is already printed, so it can't be planned."
  expect text_of(second, "#age, .refusal") == "Day 151 of 360 | {refusal}"
  expect saved_tank(second).newest().diary.care_on(151) == :graze

  // The controls go once the snail is grown, so this refusal has to be shown elsewhere.
  chill_unaware(first, second, "300", () => first.click("Finish"))
  expect second.is_visible("Day 300 is already printed, so it can't be planned.")
  expect text_of(second, "#tally span") == "1 feast | 3 fasts | 1 chill"
}

test "planning or undoing for a snail that another window has released is refused in words" {
  deed = each(Deed.plan, Deed.undo)
  tab = window_showing("Winkle")
  get_ready(tab, deed)
  var tank = saved_tank(tab)
  tank.release(6)
  tab.store(:unsent, "tank", json.encode(tank), is_heard: false)
  ask_for(tab, deed)
  expect tab.is_visible("That snail has left the tank.") and saved_tank(tab) == tank
}

test "a plan that's refused after the person has left the tank's screen is still refused in words" {
  set_time_limit(120s)
  (first, second) = (window_showing("Winkle"), window_showing("Winkle"))
  news = hold_back(first, () => ask_for(first, :chill))
  plan_day(second, "fast", "1")
  second.click("Breed")
  second.store(:unsent, "tank", news)
  wait(100ms)
  expect second.is_visible("Day 1 is already printed, so it can't be planned.")
}

test "Undo waits for another window's save, and keeps what that window planned" {
  set_time_limit(120s)
  (first, second) = (open_tab("/"), open_tab("/"))
  add_routine(second, "Fast", 10, 200, 220)
  expect first.is_disabled("Undo")
  tank = saved_tank(second)
  news = hold_back(first, () => add_routine(first, "Chill", 5, 210, 215))
  second.click("Undo")
  wait(200ms)
  expect saved_tank(second) == tank

  second.store(:unsent, "tank", news)
  wait(100ms)
  expect text_of(second, "#report") == "Undo changed 2 days. Another window's changes stay."
  for tab in [first, second] {
    expect planned_marks(tab) == ["Chill planned for day 210", "Chill planned for day 215"]
  }
}

test "presses of Undo that wait each take back the latest change, even one that was waiting too" {
  set_time_limit(120s)
  (first, second) = (open_tab("/"), open_tab("/"))
  for day in ["200", "210"] { plan_day(second, "fast", day) }
  news = hold_back(first, () => first.click("Graze"))
  plan_day(second, "chill", "220")
  presses = each(2, 4)
  for _ in 0..presses { second.click("Undo") }

  second.store(:unsent, "tank", news)
  wait(100ms)
  expect planned_marks(second) == if presses == 2 { ["Fast planned for day 200"] } else { [] }
  expect second.is_disabled("Undo") == (presses == 4)
  expect text_of(second, "#age, #report") == "Day 151 of 360 | Undo changed 1 day."
}

test "a plan that waits in vain isn't a change, and an undo that does can be tried again" {
  set_time_limit(120s)
  (first, second) = (open_tab("/"), open_tab("/"))
  plan_day(second, "fast", "200")
  news = hold_back(first, () => first.click("Graze"))
  plan_day(second, "chill", "220")
  second.click("Undo")
  wait(3200ms)
  second.store(:unsent, "tank", news)
  wait(100ms)
  expect planned_marks(second) == ["Fast planned for day 200"]
  second.click("Undo")
  expect planned_marks(second).is_empty() and second.is_disabled("Undo")
}
