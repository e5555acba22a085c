// A duty hours interview for a delayed airline crew.
import icons { Icon }
import widgets/menus
import widgets/tabs
import widgets/toasts
import ./desk
import ./rules/clock
import ./rules/examples { Example }
import ./rules/sheet { Sheet }
import ./views/answers { Answers }
import ./views/board { Board }
import ./views/delay { DelaySlider }
import ./views/field
import ./views/flight_form { FlightForm }
import ./views/interview_card { InterviewCard }
import ./views/people_form { PeopleForm }
import ./views/recommendation { Recommendation }
import ./views/rulebook_form { RulebookForm }
import ./views/timeline { Timeline }

table Section | label: Str {
  interview   | "Interview"
  flight      | "Flight and crew"
  rulebook    | "Rulebook"
}

var open_section = Section.interview

view Page() {
  <div>
    <header class="masthead dark">
      <div class="inner">
        <Bar/>
        <Board/>
        <DelaySlider key={desk.flights_begun}/>
      </div>
    </header>
    <main class="inner">
      if desk.is_unreadable {
        <p class="alert warning" role="alert">
          "What this browser had saved couldn't be read, so this is an example, with the original rules."
        </p>
      }
      <tabs.Tabs
        id="tabs"
        aria-label="Sections"
        items={Section.all}
        selected={@open_section}
        on.select={go_to(value)}
      >
        view label(item) { {item.label} }
      </tabs.Tabs>
      <tabs.Panel key={desk.flights_begun} id="tabs" class="panels">
        match @open_section {
          :interview => <Interview/>
          :flight => <FlightAndCrew/>
          :rulebook => <RulebookForm/>
        }
      </tabs.Panel>
    </main>
    <footer class="inner muted">
      "The rulebook, the airline and its people are invented. Don't plan a real flight by this page."
    </footer>
    <toasts.ToastList/>
  </div>
}

fn go_to(section: Section) {
  if section == @open_section { return }
  if field.is_blocked(:leaving_the_tab) {
    field.show_refusal(:leaving_the_tab)
  } else {
    @open_section = section
  }
}

view Bar() {
  <div class="bar">
    <h1><Icon name={icons.plane_takeoff}/>"Can this crew still fly?"</h1>
    <button class="ghost" disabled={not desk.can_undo} on.click={desk.undo()}>
      <Icon name={icons.undo_2}/>"Undo"
    </button>
    <menus.Menu class="ghost">
      view label() { "Examples" <Icon name={icons.chevron_down}/> }
      for example in Example.all {
        <menus.MenuItem on.click={begin(example.sheet(), :interview)}>
          {example.title}
        </menus.MenuItem>
      }
    </menus.Menu>
    <EarlierFlights/>
    <button on.click={begin(desk.new_flight(), :flight)}>
      <Icon name={icons.plus}/>"New flight"
    </button>
  </div>
}

view EarlierFlights() {
  <menus.Menu class="ghost">
    view label() { "Earlier flights" <Icon name={icons.chevron_down}/> }
    for place, sheet in desk.earlier_flights key place {
      <menus.MenuItem on.click={begin(sheet, :interview)}>{describe(sheet)}</menus.MenuItem>
    }
    if desk.earlier_flights.is_empty() {
      <menus.MenuItem disabled={true}>"None yet"</menus.MenuItem>
    }
  </menus.Menu>
}

fn describe(sheet: Sheet) -> Text {
  name = if sheet.flight.is_blank() { "Unnamed flight" } else { sheet.flight.trim() }
  "{name}, from {sheet.legs()[0].from.name} at {clock.digits(sheet.scheduled)}"
}

// Nothing is asked first, since the old flight can be brought back.
fn begin(sheet: Sheet, first_section: Section) {
  desk.begin(sheet)
  @open_section = first_section
}

view Interview() {
  <div class="pair"><InterviewCard/><Recommendation/></div>
  if desk.day is some(day) { <Timeline day={day}/> }
  <Answers/>
}

view FlightAndCrew() {
  <div class="pair"><FlightForm/><PeopleForm/></div>
  <div class="row">
    <button
      class="primary end"
      on.click={
        go_to(:interview)
        if @open_section == :interview { Window.focus("question") }
      }
    >
      "On to the interview"<Icon name={icons.arrow_right}/>
    </button>
  </div>
}
