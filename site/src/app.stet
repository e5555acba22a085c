// A duty hours interview for a delayed airline crew.
import icons { Icon }
import widgets/tabs
import ./desk
import ./views/answers { Answers }
import ./views/board { Board }
import ./views/delay { DelaySlider }
import ./views/flight_form { FlightForm }
import ./views/interview_card { InterviewCard }
import ./views/people_form { PeopleForm }
import ./views/recommendation { Recommendation }
import ./views/rulebook_form { RulebookForm }
import ./views/timeline { Timeline }

table Tab   | label: Str {
  interview | "Interview"
  flight    | "Flight and crew"
  rulebook  | "Rulebook"
}

var tab = Tab.interview

view Page() {
  <div>
    <header class="masthead dark">
      <div class="inner">
        <Bar/>
        <Board/>
        <DelaySlider/>
      </div>
    </header>
    <main class="inner">
      <tabs.Tabs
        id="tabs"
        aria-label="Sections"
        items={Tab.all}
        selected={@tab}
        on.select={@tab = value}
      >
        view label(item) { {item.label} }
      </tabs.Tabs>
      <tabs.Panel id="tabs" class="panels">
        match @tab {
          :interview => <Interview/>
          :flight => <div class="pair"><FlightForm/><PeopleForm/></div>
          :rulebook => <RulebookForm/>
        }
      </tabs.Panel>
    </main>
    <footer class="inner muted">
      "The rulebook, the airline and its people are invented. Don't plan a real flight by this page."
    </footer>
  </div>
}

view Bar() {
  <div class="bar">
    <h1><Icon name={icons.plane_takeoff}/>"Can this crew still fly?"</h1>
    <button class="ghost" disabled={not desk.can_undo} on.click={desk.undo()}>
      <Icon name={icons.undo_2}/>"Undo"
    </button>
  </div>
}

view Interview() {
  <div class="pair"><InterviewCard/><Recommendation/></div>
  if desk.day is some(day) { <Timeline day={day}/> }
  <Answers/>
}
