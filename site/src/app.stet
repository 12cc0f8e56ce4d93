import ./controls
import ./rules/notes
import ./session
import ./stage { Stage }

view Page() {
  <main class="dark" on.keydown={controls.press_key(event)} on.keyup={controls.release_key(event)}>
    <Stage/>
    <p role="status">{notes.field_note(session.current).text}</p>
    <p id="surveyed">"{session.current.percent_surveyed()}%"</p>
  </main>
}
