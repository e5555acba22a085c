import random
import test_tabs { BrowserTab, css, open_tab, role, wait }
import ../rules/examples { Example }
import ../rules/sheet { Sheet }
import ../rules/shuttle { short_day, shuttle }
import ./pages { open_with, saved, verdict, vouch_for_pilots }

with test_tabs

const slider = css("input[type=range]")

// Yaiza may leave on three legs until 23:25, on two until 01:10 and on one until 02:35.
test "the outlook says until when each kind of plan holds" {
  tab = open_with(Example.past_midnight.sheet())
  expect tab.texts(css(".outlook [data-kind]")) == [
    "Go ahead until 23:25",
    "Drop a leg until 02:35 tomorrow",
    "Stand the crew down from 02:36 tomorrow",
  ]
  expect tab.texts(css(".outlook [aria-current=true]")) == ["Drop a leg until 02:35 tomorrow"]
  track = tab.bounding_box(css(".periods"))
  drop = tab.bounding_box(css(".periods [data-kind=drop_legs]"))
  expect ((drop.x - track.x) / track.width * 721.0).round() == 41.0
  expect (drop.width / track.width * 721.0).round() == 190.0
}

test "sliding the delay changes the verdict, and reopens the interview where that now matters" {
  tab = open_tab("/")
  vouch_for_pilots(tab)
  tab.type("Slide the delay", "15")
  expect verdict(tab) == "Yes" and tab.value("Delay") == "15 min"
  tab.type("Slide the delay", "70")
  expect verdict(tab) == "Too soon to say"
  expect pages.question(tab) == "How many extensions has Tomás Reyes had in the last 28 days?"
}

test "a whole drag is undone in one step" {
  tab = open_tab("/")
  tab.point_at(slider, 100.0, 15.0)
  tab.pointer_down()
  for x in [200.0, 300.0, 400.0] { tab.point_at(slider, x, 15.0) }
  tab.pointer_up()
  expect tab.value("Delay") != "55 min"
  tab.click("Undo")
  expect tab.value("Delay") == "55 min" and tab.is_disabled("Undo")
}

test "each press of an arrow key is a step of its own" {
  tab = open_with(shuttle())
  for _ in 0..2 { tab.press_in(slider, "right") }
  for delay in ["4 h 2 min", "4 h 1 min"] {
    expect tab.value("Delay") == delay
    tab.click("Undo")
  }

  expect tab.value("Delay") == "4 h" and tab.is_disabled("Undo")
}

test "a drag that goes on after another change, or after Undo, is a new step" {
  tab = open_with(shuttle())
  tab.point_at(slider, 100.0, 15.0)
  tab.pointer_down()
  tab.press_in(each("Undo", "Mark OPO → MAD as flown"), "enter")
  midway = saved(tab)
  for x in [200.0, 300.0] { tab.point_at(slider, x, 15.0) }
  tab.pointer_up()
  expect saved(tab) != midway
  tab.click("Undo")
  expect saved(tab) == midway
}

test "a typed delay is tidied, and one that can't be read changes nothing" {
  tab = open_tab("/")
  tab.type("Delay", "95")
  tab.press("enter")
  expect tab.value("Delay") == "1 h 35 min" and tab.texts(css(".expected")) == ["15:45"]
  tab.type("Delay", "13 h")
  tab.press("enter")
  expect tab.texts(role(:alert))
    == ["Enter a length such as 1:15, from 0 min to 12 h. It's still 1 h 35 min."]
  expect tab.value("Delay") == "13 h" and tab.texts(css(".expected")) == ["15:45"]
  tab.click("Undo")
  expect tab.value("Delay") == "55 min" and tab.count(role(:alert)) == 0
}

// Yaiza now has 11 h 30 min, less 1 h 40 min for unknown rest. She may leave on three legs until
// 23:50, and on one until 02:50.
test "the outlook follows the rulebook, and marks a period up to its last minute" {
  tab = open_with(Sheet { ..Example.past_midnight.sheet(), delay: 65 }, rules: pages.other_rules)
  expect tab.texts(css(".outlook [data-kind]")) == [
    "Go ahead until 23:50",
    "Drop a leg until 02:50 tomorrow",
    "Stand the crew down from 02:51 tomorrow",
  ]
  expect tab.texts(css(".outlook [aria-current=true]")) == ["Go ahead until 23:50"]
}

test "a click that leaves an unreadable delay still lands, since the complaint moves nothing" {
  tab = open_tab("/")
  tab.resize(each(1280, 360), 900)
  before = tab.bounding_box(css(".masthead")).height
  tab.type("Delay", "-1")
  tab.click("As recommended")
  expect tab.attribute("As recommended", "aria-pressed") == "true" and tab.count(role(:alert)) == 1
  expect tab.bounding_box(css(".masthead")).height == before
  expect not tab.overflows_horizontally(css("html"))
}

// The flight is 4 h late, which is 55 min too many.
fn open_on_phone() -> BrowserTab {
  tab = test_tabs.open_blank_tab()
  tab.add_touch_screen()
  tab.resize(390, 800)
  tab.visit("/")
  pages.load(tab, Sheet { ..short_day(1), delay: 4 * 60 })
  tab
}

test "a swipe up from the slider's track scrolls the page, and leaves the delay alone" {
  tab = open_on_phone()
  top = tab.bounding_box(slider).y
  tab.finger_down(slider, 84.0, 15.0)
  tab.finger_move(slider, 84.0, -200.0)
  tab.finger_up()
  expect tab.bounding_box(slider).y < top - 100.0 and tab.is_disabled("Undo")
  for _ in 0..2 {
    expect (tab.value("Delay"), tab.value(slider)) == ("4 h", "240")
    expect (pages.times(tab)[2], verdict(tab)) == ("18:10", "No")
    tab.reload()
  }
}

// The figure, the thumb and the board may not leave 4 h even for a moment, and nothing is saved.
fn expect_no_change(tab: BrowserTab, scroll: fn()) {
  before = saved(tab)
  always(() => tab.texts(css(".expected")) == ["18:10"], scroll)
  expect saved(tab) == before and tab.is_disabled("Undo")
  expect (tab.value("Delay"), tab.value(slider)) == ("4 h", "240")
}

test "no swipe up or down changes anything, from any point of the track and at any slant" {
  set_time_limit(120s)
  var rng = random.new(1)
  tab = open_on_phone()
  for place in 0..16 {
    x = 1.0 + (tab.bounding_box(slider).width - 2.0) * F64(place) / 15.0
    down = F64(rng.between(40, 120)) * if place % 4 == 3 { 1.0 } else { -1.0 }
    across = if place % 2 == 0 { 0.0 } else { down * (1.6 * rng.float() - 0.8) }
    top = tab.bounding_box(slider).y
    expect_no_change(tab, () => {
      tab.finger_down(slider, x, 15.0)
      tab.finger_move(slider, x + across, 15.0 + down)
      tab.finger_move(slider, F64(rng.below(350)), 15.0)
      tab.finger_up()
    })

    expect tab.bounding_box(slider).y != top
    wait(1s)
    tab.scroll_by(css(".caption"), 0.0, tab.bounding_box(slider).y - 400.0)
  }
}

test "nor does the wheel, or a swipe that starts on any other control" {
  set_time_limit(120s)
  tab = open_on_phone()
  (section, controls): (Str, List<Str>) = each(
    ("Interview", ["Delay", "Start the clock", "New flight", "Ana, legs flown: 2"]),
    ("Flight and crew", ["Length of leg 1", "Role of crew member 1", "Remove crew member 2"]),
    ("Rulebook", ["Legs with no cut", "Last resort"]),
  )
  tab.click(section)
  tab.focus(slider)
  expect_no_change(tab, () => {
    tab.scroll_by(slider, 0.0, 100.0)
    for control in controls {
      tab.finger_down(control, 5.0, 5.0)
      tab.finger_move(control, 5.0, if tab.bounding_box(control).y < 400.0 { 70.0 } else { -60.0 })
      tab.finger_up()
      tab.scroll_by(control, 0.0, -50.0)
    }
  })
}

test "a drag that the browser takes over after all is taken back" {
  tab = open_on_phone()
  pages.enter(tab, "Delay", "3 h")
  tab.finger_down(slider, 84.0, 15.0)
  tab.finger_move(slider, 300.0, 15.0)
  expect tab.value("Delay") != "3 h"
  tab.cancel_touch()
  expect (tab.value("Delay"), tab.value(slider)) == ("3 h", "180")
  tab.click("Undo")
  expect tab.value("Delay") == "4 h" and tab.is_disabled("Undo")
}

test "a tap, a sideways drag, the mouse and the keys each set the delay as one step, after a swipe too" {
  set_time_limit(120s)
  tab = open_on_phone()
  middle = tab.bounding_box(slider).width / 2.0
  if each(false, true) {
    tab.finger_down(slider, 84.0, 15.0)
    tab.finger_move(slider, 84.0, -60.0)
    tab.finger_up()
    wait(1s)
  }

  way = each("tap", "drag", "drag from the thumb", "mouse", "keys")
  for _ in 0..2 {
    match way {
      "tap" => tab.tap(slider)
      "mouse" => tab.click(slider)
      "keys" => tab.press_in(slider, "right")
      else => {
        tab.finger_down(slider, if way == "drag" { 340.0 } else { middle * 2.0 / 3.0 + 2.0 }, 15.0)
        tab.finger_move(slider, 250.0, 20.0)
        tab.finger_move(slider, middle, -40.0)
        tab.finger_up()
      }
    }

    expect tab.value("Delay") == if way == "keys" { "4 h 1 min" } else { "6 h" }
    tab.click("Undo")
    expect tab.value("Delay") == "4 h" and tab.is_disabled("Undo")
  }
}
