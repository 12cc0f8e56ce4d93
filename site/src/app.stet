import ./controls
import ./session
import ./stage { Stage }

view Page() {
  <main class="dark" on.keydown={controls.press_key(event)} on.keyup={controls.release_key(event)}>
    <Stage/>
    <p id="surveyed">"{session.current.percent_surveyed()}%"</p>
  </main>
}
