import test_tabs { BrowserTab, css, open_tab, role }
import ../rules/examples { Example }
import ../rules/sheet { Sheet }
import ./pages { open_with, verdict, vouch_for_pilots }
import ./places { short_day }

with test_tabs

const slider = css("input[type=range]")

// Yaiza may leave on three legs until 23:25, on two until 01:10 and on one until 02:35.
test "the outlook says until when each kind of plan holds" {
  tab = open_with(Example.past_midnight.sheet())
  expect tab.texts(css(".outlook [data-kind]")) == [
    "Go ahead until 23:25",
    "Drop a leg until 02:35 tomorrow",
    "Stand the crew down from 02:36 tomorrow",
  ]
  expect tab.texts(css(".outlook [aria-current=true]")) == ["Drop a leg until 02:35 tomorrow"]
  track = tab.bounding_box(css(".periods"))
  drop = tab.bounding_box(css(".periods [data-kind=drop_legs]"))
  expect ((drop.x - track.x) / track.width * 721.0).round() == 41.0
  expect (drop.width / track.width * 721.0).round() == 190.0
}

test "sliding the delay changes the verdict, and reopens the interview where that now matters" {
  tab = open_tab("/")
  vouch_for_pilots(tab)
  tab.type("Slide the delay", "15")
  expect verdict(tab) == "Yes" and tab.value("Delay") == "15 min"
  tab.type("Slide the delay", "70")
  expect verdict(tab) == "Too soon to say"
  expect pages.question(tab) == "How many extensions has Tomás Reyes had in the last 28 days?"
}

test "a whole drag is undone in one step" {
  tab = open_tab("/")
  tab.point_at(slider, 100.0, 15.0)
  tab.pointer_down()
  for x in [200.0, 300.0, 400.0] { tab.point_at(slider, x, 15.0) }
  tab.pointer_up()
  expect tab.value("Delay") != "55 min"
  tab.click("Undo")
  expect tab.value("Delay") == "55 min" and tab.is_disabled("Undo")
}

test "a typed delay is tidied, and one that can't be read changes nothing" {
  tab = open_tab("/")
  tab.type("Delay", "95")
  tab.press("enter")
  expect tab.value("Delay") == "1 h 35 min" and tab.texts(css(".expected")) == ["15:45"]
  tab.type("Delay", "13 h")
  tab.press("enter")
  expect tab.texts(role(:alert))
    == ["Enter a length such as 1:15, from 0 min to 12 h. It's still 1 h 35 min."]
  expect tab.value("Delay") == "13 h" and tab.texts(css(".expected")) == ["15:45"]
  tab.click("Undo")
  expect tab.value("Delay") == "55 min" and tab.count(role(:alert)) == 0
}

// Yaiza now has 11 h 30 min, less 1 h 40 min for unknown rest. She may leave on three legs until
// 23:50, and on one until 02:50.
test "the outlook follows the rulebook, and marks a period up to its last minute" {
  tab = open_with(Sheet { ..Example.past_midnight.sheet(), delay: 65 }, rules: pages.other_rules)
  expect tab.texts(css(".outlook [data-kind]")) == [
    "Go ahead until 23:50",
    "Drop a leg until 02:50 tomorrow",
    "Stand the crew down from 02:51 tomorrow",
  ]
  expect tab.texts(css(".outlook [aria-current=true]")) == ["Go ahead until 23:50"]
}

test "a click that leaves an unreadable delay still lands, since the complaint moves nothing" {
  tab = open_tab("/")
  tab.resize(each(1280, 360), 900)
  before = tab.bounding_box(css(".masthead")).height
  tab.type("Delay", "-1")
  tab.click("As recommended")
  expect tab.attribute("As recommended", "aria-pressed") == "true" and tab.count(role(:alert)) == 1
  expect tab.bounding_box(css(".masthead")).height == before
  expect not tab.overflows_horizontally(css("html"))
}

// The flight is 4 h late, which is 55 min too many.
fn open_on_phone() -> BrowserTab {
  tab = test_tabs.open_blank_tab()
  tab.add_touch_screen()
  tab.resize(390, 800)
  tab.visit("/")
  pages.load(tab, Sheet { ..short_day(1), delay: 4 * 60 })
  tab
}

test "a swipe up from the slider's track scrolls the page, and leaves the delay alone" {
  tab = open_on_phone()
  top = tab.bounding_box(slider).y
  tab.finger_down(slider, 84.0, 15.0)
  tab.finger_move(slider, 84.0, -200.0)
  tab.finger_up()
  expect tab.bounding_box(slider).y < top - 100.0 and tab.is_disabled("Undo")
  for _ in 0..2 {
    expect (tab.value("Delay"), tab.value(slider)) == ("4 h", "240")
    expect (pages.times(tab)[2], verdict(tab)) == ("18:10", "No")
    tab.reload()
  }
}
