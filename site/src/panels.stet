// The words and buttons that lie over the canvas.
import icons { Icon }
import widgets/dialog
import widgets/shortcuts
import ./controls
import ./country/anatomy
import ./country/places { places }
import ./rules/notes { field_note, lookout_note, revision_letter }
import ./rules/skin { pin_count }
import ./session
import ./viewfinder

pub view TitleBlock() {
  live revision = session.current.revision()

  <header class="title-block">
    <h1>"Survey of a Gecko" <small>"Sheet {session.current.land.seed}"</small></h1>
    <dl>
      <div><dt>"Revision"</dt><dd id="revision">{revision_letter(@revision)}</dd></div>
      <div><dt>"Surveyed"</dt><dd id="surveyed">"{session.current.percent_surveyed()}%"</dd></div>
      <div>
        <dt>"Length"</dt>
        <dd id="length">"{anatomy.length_in_millimeters(@revision).to_fixed(1)} mm"</dd>
      </div>
      <div>
        <dt>"Places"</dt><dd id="places">"{session.current.places_found.size}/{places.size}"</dd>
      </div>
      <div>
        <dt>"Pins left"</dt><dd id="pins">"{pin_count - session.current.skin.pins.size}"</dd>
      </div>
      <div><dt>"Swallowed"</dt><dd id="swallowed">"{session.current.times_swallowed}×"</dd></div>
    </dl>
  </header>
}

pub view FieldNote() {
  live note = field_note(session.current)

  <p class="field-note" role="status">
    <strong class.as-typed={@note.keeps_case}>{@note.heading}</strong>
    <span>{@note.text}</span>
    if lookout_note(session.current) is some(lookout) { <small>{lookout}</small> }
  </p>
}

pub view Toolbar() {
  live pin_choice = session.current.pin_choice()

  <div class="toolbar">
    if session.is_riding {
      <button class="urgent" aria-label="Hop off" autofocus on.click={controls.obey(:hop)}>
        <Icon name={icons.umbrella}/>"Hop off"<kbd>"Space"</kbd>
      </button>
    } else {
      pin_label = if @pin_choice is :pull(_) { "Pull pin" } else { "Plant pin" }
      // A button that's really disabled would keep the keys from the page while it had the focus.
      <button
        aria-label={pin_label}
        aria-disabled={@pin_choice is :none_left | :nothing_to_pin}
        on.click={controls.obey(:use_pin)}
      >
        <Icon name={icons.pin}/>{pin_label}<kbd>"P"</kbd>
      </button>
      <button
        aria-label="Tickle"
        aria-disabled={not session.current.is_ticklish()}
        on.click={controls.obey(:tickle)}
      >
        <Icon name={icons.feather}/>"Tickle"<kbd>"T"</kbd>
      </button>
    }
    <button
      aria-label="Whole sheet"
      data-tip="Whole sheet"
      data-tip-keys="M"
      aria-pressed={viewfinder.shows_whole_sheet}
      on.click={controls.obey(:switch_view)}
    >
      <Icon name={icons.map}/>
    </button>
    <button
      class="reading"
      aria-label="Field book"
      data-tip="Field book"
      data-tip-keys="B"
      on.click={controls.obey(:open_book)}
    >
      <Icon name={icons.book_image}/>"Field book"
    </button>
    <button
      class="reading"
      aria-label="Field manual"
      data-tip="Field manual"
      data-tip-keys="?"
      on.click={controls.obey(:open_manual)}
    >
      <Icon name={icons.circle_question_mark}/>"Manual"
    </button>
  </div>
}

pub view Manual() {
  <dialog.Dialog
    aria-label="Field manual"
    on.close={controls.close_reading()}
    on.keydown={controls.press_key_while_reading(event)}
  >
    <h2>"Field manual"</h2>
    <p>"Walk with the arrow keys or WASD, or click, tap or drag. Scroll or pinch to zoom."</p>
    <p>
      "The country moults when it has been walked on for a while, or tickled. Run clear onto the paper, or stay aboard. Being swallowed does no harm."
    </p>
    <p>
      "The tear goes round a pin. What a pin saves stays for good, and rises with each moult until its terrace is ten layers high."
    </p>
    <p>"Survey before you pin. A scrap that's pinned blank stays blank."</p>
    <p>"A scrap is a lookout. You survey a tenth further for each layer that you stand on."</p>
    <p>"If you're drawn in dashes, you're behind a terrace and not on it."</p>
    <p>
      "Each revision is scored by the share of its skin that you inked, eaten or not, leaving out older scraps: CURSORY from 0%, ADEQUATE from 25%, THOROUGH from 70% and DELICIOUS from 95%. Leaving buys no time."
    </p>
    <p>
      "The field book keeps plates of your latest twelve revisions and your best, and lists the places that you've found."
    </p>
    <p>
      "Rename any of those places in the book's gazetteer, in up to 12 letters, digits, spaces, full stops or question marks. Your name is lettered when you next survey there, and old ink stays as it was. An empty box brings back the Survey's names."
    </p>
    <shortcuts.Sheet commands={controls.commands}/>
    <footer>
      <button on.click={await offer_new_gecko()}>"New gecko"</button>
      <button autofocus on.click={controls.close_reading()}>"Back to the survey"</button>
    </footer>
  </dialog.Dialog>
}

fn offer_new_gecko() {
  detail = "This one's drawing, pins, terraces and your names for its places will be lost, and the field book will be emptied."
  if await dialog.confirm(
    "Survey a new gecko?",
    detail: detail,
    accept: "Start again",
    is_destructive: true,
  ) {
    session.start_again()
    controls.close_reading()
  }
}
