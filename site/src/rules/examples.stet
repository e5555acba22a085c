// Invented flights to try the page with.
import ./clock { TimeOfDay, hour }
import ./duty { Role }
import ./history { History }
import ./rulebook { Count }
import ./sheet { Entry, Report, Sheet, Stop }

pub table Example | title: Str {
  fog             | "Fog at Porto"
  no_allowance    | "No extensions left"
  past_midnight   | "Past midnight in the islands"
  handover        | "Handover at Porto"
}

pub fn Example.sheet(self) -> Sheet {
  match self {
    :fog => fog()
    :no_allowance => no_allowance()
    :past_midnight => past_midnight()
    :handover => handover()
  }
}

// The interview is about to turn to earlier duties and rest.
fn fog() -> Sheet {
  Sheet {
    flight: "Tern 412",
    now: at(13, 40),
    scheduled: at(14, 10),
    delay: 55,
    origin: "OPO",
    stops: [stop(1, "MAD", 70), stop(2, "OPO", 75)],
    turnaround: 40,
    people: [
      member(1, "Inês Carvalho", :captain, at(5, 45), 2),
      member(2, "Tomás Reyes", :first_officer, at(6, 35), 2),
      member(3, "Maya Okafor", :cabin_crew, at(10, 15), 1),
      member(4, "Jonas Lind", :cabin_crew, at(11, 20), 0),
      standby(5, "Henrik Dahl", :captain, 75),
      standby(6, "Priya Nair", :first_officer, 45),
    ],
  }
}

// A short extension would do, but the first officer has had their two.
fn no_allowance() -> Sheet {
  Sheet {
    flight: "Tern 88",
    now: at(16, 5),
    scheduled: at(15, 30),
    delay: 80,
    origin: "EDI",
    stops: [stop(1, "BGO", 95), stop(2, "OSL", 50)],
    turnaround: 35,
    people: [
      member(1, "Moira Buchan", :captain, at(9, 10), 1, history: past(14, 31, 0)),
      member(2, "Sami Haddad", :first_officer, at(7, 40), 2, history: past(13, 38, 2)),
      member(3, "Elin Berg", :cabin_crew, at(12, 30), 0),
      standby(4, "Callum Reid", :first_officer, 90),
      standby(5, "Noor Aziz", :first_officer, 40),
    ],
  }
}

// Nobody can say how the captain slept, and there's no captain on standby.
fn past_midnight() -> Sheet {
  Sheet {
    flight: "Tern 907",
    now: at(23, 20),
    scheduled: at(22, 45),
    delay: 105,
    origin: "LPA",
    stops: [stop(1, "TFN", 30), stop(2, "SPC", 30), stop(3, "LPA", 50)],
    turnaround: 25,
    people: [
      member(1, "Yaiza Medina", :captain, at(17, 50), 2, history: History {
        ..past(0, 40, 0),
        rest: :unknown,
      }),
      member(2, "Oskar Weiss", :first_officer, at(17, 50), 2, history: past(15, 28, 1)),
      member(3, "Lucía Ferrer", :cabin_crew, at(21, 45), 0),
      standby(4, "Dani Rocha", :cabin_crew, 50),
    ],
  }
}

// The captain can't finish the day, but can bring the aircraft back to where a standby will be.
fn handover() -> Sheet {
  Sheet {
    flight: "Tern 236",
    now: at(13, 40),
    scheduled: at(12, 40),
    delay: 90,
    base: "OPO",
    origin: "OPO",
    stops: [stop(1, "MAD", 65), stop(2, "OPO", 70), stop(3, "LIS", 50), stop(4, "OPO", 55)],
    turnaround: 40,
    people: [
      member(1, "Ana Pires", :captain, at(6, 0), 2, history: past(13, 36, 2)),
      member(2, "Ben Adler", :first_officer, at(11, 50), 0, history: past(15, 24, 0)),
      member(3, "Rita Gomes", :cabin_crew, at(13, 0), 0),
      Entry { ..standby(4, "Duarte Melo", :captain, 45), airport: "FAO" },
      standby(5, "Carla Nunes", :captain, 150),
    ],
  }
}

pub fn blank(now: TimeOfDay) -> Sheet {
  Sheet {
    flight: "",
    now,
    scheduled: now,
    delay: 0,
    origin: "",
    stops: [stop(1, "", hour)],
    turnaround: 40,
    people: [
      Entry { id: 1, name: "", role: :captain, post: :on_duty(none) },
      Entry { id: 2, name: "", role: :first_officer, post: :on_duty(none) },
    ],
  }
}

fn at(hours: Int, minutes: Int) -> TimeOfDay { hours * hour + minutes }

fn stop(id: Int, airport: Str, flying: Int) -> Stop { Stop { id, airport, flying } }

fn member(
  id: Int,
  name: Str,
  role: Role,
  time: TimeOfDay,
  legs_flown: Count,
  history: History = History {},
) -> Entry {
  Entry { id, name, role, post: :on_duty(Report { time, legs_flown }), history }
}

fn standby(id: Int, name: Str, role: Role, notice: Int) -> Entry {
  Entry { id, name, role, post: :on_standby(notice) }
}

fn past(hours_rested: Int, hours_worked: Int, extensions: Int) -> History {
  History {
    rest: :known(hours_rested * hour),
    week: :known(hours_worked * hour),
    extensions: :known(extensions),
  }
}
