import ./examples { Example }
import ./interview
import ./samples { at, day_of }
import ./search

test "there's no day until there's a crew, and all of them have reported" {
  var sheet = examples.blank(at(12))
  sheet.change_entry(1, entry => entry.post = :on_duty(Report { time: at(6), legs_flown: 0 }))
  expect sheet.day(Rulebook {}) is none
  sheet.people.pop()
  expect sheet.day(Rulebook {}) is not none
  sheet.people.pop()
  expect sheet.day(Rulebook {}) is none
}

test "just after midnight, the evening's times are yesterday's" {
  sheet = Sheet { ..Example.past_midnight.sheet(), now: at(0, 10) }
  expect sheet.scheduled_time() == at(-2, 45)
  expect day_of(sheet).expected == at(0, 30)
  expect day_of(sheet).crew[0].reported == at(-7, 50)
}

test "a flight can't leave before now" {
  expect Sheet { ..Example.no_allowance.sheet(), delay: 10 }.expected() == at(16, 5)
}

fn reports_if_called(day: Day) -> List<Int> {
  day.standbys.map(standby => Int(day.as_called(standby, day.expected).reported))
}

test "a standby reports when their notice is up, or when they're needed if that's later" {
  expect reports_if_called(day_of(Example.fog.sheet())) == [at(14, 55), at(14, 35)]
}

test "a standby who's in good time reports one briefing before the flight, however long that is" {
  (briefing, reported) = each((0, at(15, 5)), (10, at(14, 55)), (39, at(14, 26)), (41, at(14, 25)))
  expect Example.fog.sheet().day(Rulebook { briefing }).map(day => reports_if_called(day)[1])
    == Int(reported)
}

// Dani would report at 00:10, and has 11 h less 30 min for three legs.
test "a standby's rest counts as none until it's known" {
  (rest, cut) = each((Answer.not_asked, 120), (Answer.unknown, 120), (Answer.known(719), 1))
  var sheet = Example.past_midnight.sheet()
  sheet.answer(4, :week, :known(0))
  sheet.answer(4, :rest, rest)
  expect day_of(sheet).standbys[0].must_finish(Rulebook {}, 3) == at(34, 40) - cut
}

test "any sheet that can be saved can be judged" (sheet: Sheet, rules: Rulebook) {
  if sheet.day(rules) is some(judged) {
    _ = search.recommend(judged)
    _ = interview.questions(judged)
  }
}

test "after someone is removed, a newcomer's answer goes to nobody else" {
  var sheet = Example.no_allowance.sheet()
  sheet.remove_person(each(1, 3, 5))
  sheet.add_person(:on_standby(30))
  sheet.answer(sheet.people[4].id, :rest, :known(701))
  expect sheet.people.map(it => it.history.rest == :known(701))
    == [false, false, false, false, true]
}

test "people with no name can be told apart" {
  var sheet = examples.blank(at(12))
  for _ in 0..2 { sheet.add_person(:on_duty(none)) }
  expect sheet.people.map(it => sheet.title(it))
    == ["Captain", "First officer", "Cabin crew 3", "Cabin crew 4"]
}

test "no two people go by the same name in a plan" (people: List<(Role, Bool, u8)>) {
  typed = ["", " ", "Ada", " Ada ", "Bo", "Captain", "Cabin crew 3"]
  var sheet = examples.blank(at(12))
  for (role, is_standby, choice) in people {
    sheet.add_person(if is_standby { :on_standby(30) } else { :on_duty(none) })
    edit added = sheet.people[sheet.people.size - 1]
    added.role = role
    added.name = typed[choice % typed.size]
  }

  for edit entry in sheet.people {
    if not entry.is_standby() { entry.post = :on_duty(Report { time: at(6), legs_flown: 0 }) }
  }

  names = (day_of(sheet).crew + day_of(sheet).standbys).map(person => person.name)
  expect Set.of(names).size == names.size
}
