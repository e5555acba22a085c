import ./examples { Example }
import ./samples { at, day_of }

// It was 13:40 at the device's minute 1000. The flight is due at 14:10, and Inês reported at 05:45.
fn fog_after(minutes: Int) -> Sheet {
  as_of(Sheet { ..Example.fog.sheet(), running_from: 1000 }, 1000 + minutes)
}

fn times(sheet: Sheet) -> List<Text> {
  [Int(sheet.now), sheet.scheduled_time(), day_of(sheet).crew[0].reported].map(clock.time_text)
}

expect times(fog_after(at(10, 20))) == ["00:00", "14:10 yesterday", "05:45 yesterday"]
expect times(fog_after(60 * full_day)) == ["13:40", "14:10 60 days ago", "05:45 60 days ago"]

test "a device's clock that's set back takes the time now with it, and nothing else" {
  expect times(fog_after(-at(14))) == ["23:40", "14:10 tomorrow", "05:45 tomorrow"]
}

test "setting the time now reads every time afresh, and the clock runs on from there" {
  var sheet = fog_after(full_day)
  sheet.set_now(at(5))
  expect times(sheet) == ["05:00", "14:10", "05:45 yesterday"]
  expect times(as_of(sheet, 1000 + at(25))) == ["06:00", "14:10", "05:45 yesterday"]
}

test "a departure that's scheduled later on is read by the time then, and moves no report" {
  var sheet = fog_after(full_day)
  sheet.schedule(at(15))
  expect times(sheet) == ["13:40", "15:00", "05:45 yesterday"]
}
