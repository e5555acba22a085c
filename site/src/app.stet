// A duty hours interview for a delayed airline crew.
import icons { Icon }
import ./desk
import ./views/answers { Answers }
import ./views/board { Board }
import ./views/delay { DelaySlider }
import ./views/interview_card { InterviewCard }
import ./views/recommendation { Recommendation }
import ./views/timeline { Timeline }

view Page() {
  <div>
    <header class="masthead dark">
      <div class="inner">
        <Bar/>
        <Board/>
        <DelaySlider/>
      </div>
    </header>
    <main class="inner">
      <div class="pair"><InterviewCard/><Recommendation/></div>
      if desk.day is some(day) { <Timeline day={day}/> }
      <Answers/>
    </main>
    <footer class="inner muted">
      "The rulebook, the airline and its people are invented. Don't plan a real flight by this page."
    </footer>
  </div>
}

view Bar() {
  <div class="bar">
    <h1><Icon name={icons.plane_takeoff}/>"Can this crew still fly?"</h1>
    <button class="ghost" disabled={not desk.can_undo} on.click={desk.undo()}>
      <Icon name={icons.undo_2}/>"Undo"
    </button>
  </div>
}
