// A duty hours interview for a delayed airline crew.
import icons { Icon }
import ./views/board { Board }

view Page() {
  <header class="masthead dark">
    <div class="inner">
      <div class="bar">
        <h1><Icon name={icons.plane_takeoff}/>"Can this crew still fly?"</h1>
      </div>
      <Board/>
    </div>
  </header>
  <footer class="inner muted">
    "The rulebook, the airline and its people are invented. Don't plan a real flight by this page."
  </footer>
}
