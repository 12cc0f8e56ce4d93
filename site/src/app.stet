// Survey of a Gecko. README.md says where everything is.
import widgets/dialog
import widgets/tooltips
import ./controls
import ./field_book { FieldBook }
import ./panels { FieldNote, Manual, TitleBlock, Toolbar }
import ./stage { Stage }

view Page() {
  <main class="dark" on.keydown={controls.press_key(event)} on.keyup={controls.release_key(event)}>
    <Stage/>
    <TitleBlock/>
    <footer class="desk">
      <FieldNote/>
      <Toolbar/>
    </footer>
    if controls.reading == :manual { <Manual/> }
    if controls.reading == :book { <FieldBook/> }
    <dialog.ConfirmDialog/>
    <tooltips.Tooltips/>
  </main>
}
