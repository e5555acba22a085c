// What the controller has entered about a flight, as it's saved.
import ./airport { Airport }
import ./clock { DeviceMinute, Elapsed, Minutes, Time, TimeOfDay, hour }
import ./day { Day, Leg, max_legs }
import ./duty { Person, Role }
import ./history { Answer, History, Topic }
import ./plan { Plan, is_legal }
import ./rulebook { Count, Rulebook }

part sheet/dates, sheet/editing, sheet/judging, sheet/names

pub const max_delay = 12 * hour

pub type Delay = Int where 0 <= it <= max_delay

// `read_at` decides which day the time is on, as sheet/dates.stet explains.
pub data Report { time: TimeOfDay, legs_flown: Count, read_at: Elapsed = 0 }

// A member of the crew is `on_duty(none)` until they've been asked when they reported.
pub type Post = on_duty(Report?) | on_standby(notice: Minutes)

pub data Entry {
  key id: Int,
  name: Text,
  role: Role,
  post: Post,
  history: History = History {},

  // Where a standby is. If it's blank, they're at the base.
  airport: Text = "",
}

// Each leg starts where the one before it ended, so it's enough to list where they land.
pub data Stop { key id: Int, airport: Text, flying: Minutes }

pub data Sheet {
  flight: Text,
  now: TimeOfDay,

  // What the device's clock said when it was `now`, or none if the flight's clock is stopped.
  running_from: DeviceMinute? = none,
  elapsed: Elapsed = 0,

  // This has a `read_at` as a report does.
  scheduled: TimeOfDay,
  scheduled_read_at: Elapsed = 0,
  delay: Delay,
  base: Text = "",
  origin: Text,
  stops: List<Stop>,
  turnaround: Minutes,
  people: List<Entry>,
} where 1 <= stops.size <= max_legs

pub fn Entry.is_standby(self) -> Bool { @post is :on_standby(_) }

pub fn Entry.report(self) -> Report? {
  if @post is :on_duty(report) { report } else { none }
}

pub fn Sheet.entry(self, id: Int) -> Entry? { @people.first_where(entry => entry.id == id) }

pub fn Sheet.crew(self) -> List<Entry> { @people.filter(entry => not entry.is_standby()) }

pub fn Sheet.standbys(self) -> List<Entry> { @people.filter(entry => entry.is_standby()) }
