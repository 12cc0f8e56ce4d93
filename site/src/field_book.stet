// The field book, which lies open over the page.
import browser
import extra/zoomable { Zoom, Zoomable }
import widgets/dialog
import widgets/tabs
import ./controls
import ./country/anatomy
import ./country/naming { Refusal, longest_name, read_name }
import ./paint/key_map { is_under_label, label_in_frame, mite_in_frame, paint_key_map }
import ./paint/plates { Tracing, begin_picture, frame_size, paint_outline }
import ./rules/book { Plate }
import ./rules/gazetteer
import ./rules/notes { revision_letter }
import ./session

// Phones refuse much larger canvases. At this width a plate's smallest figures are 13 pixels high.
const most_pixels = 5000

// They're kept by revision until the survey is replaced, so the book opens quickly the next time.
var tracings = Map<Size, Tracing>()
var tracings_watch = session.Watch()
var frame_last_traced: F64? = none

table Part  | title: Str {
  plates    | "Plates"
  gazetteer | "Gazetteer"
}

pub view FieldBook() {
  var part = Part.plates

  <dialog.Dialog
    class="field-book"
    aria-label="Field book"
    on.close={controls.close_reading()}
    on.keydown={controls.press_key_while_reading(event)}
  >
    <header>
      <h2>"Field book"</h2>
      <button autofocus on.click={controls.close_reading()}>"Close"</button>
    </header>
    <tabs.Tabs
      id="book"
      aria-label="Parts of the book"
      items={Part.all}
      selected={@part}
      on.select={@part = value}
    >
      view label(it) { {it.title} }
    </tabs.Tabs>
    <tabs.Panel id="book">
      match @part {
        :plates => <Plates/>
        :gazetteer => <Gazetteer/>
      }
    </tabs.Panel>
  </dialog.Dialog>
}

view Gazetteer() {
  var renaming: Size? = none
  live entries = gazetteer.entries(session.current)
  live mite = mite_in_frame(session.current)

  fn keep_painted(canvas: HTMLCanvasElement) {
    var watch = session.Watch(), is_painted = false
    loop {
      _ = await Window.next_frame()
      if not watch.sees_new_survey() and is_painted { continue }
      resize(canvas, pixels_across(canvas, 2.0))
      paint_key_map(canvas.get_context("2d") else return, session.current)
      is_painted = true
    }
  }

  <p>"You are the red dot. Walk to a question mark to have it listed here."</p>
  <div class="key-map" role="img" aria-label="A key map of you and all the places">
    <canvas on.mount={await keep_painted(element)}></canvas>
    <i
      class="mite"
      class.under-label={is_under_label(@mite)}
      style.left="{@mite.x * 100.0}%"
      style.top="{@mite.y * 100.0}%"
    ></i>
    for number, entry in @entries key number {
      at = label_in_frame(number)
      <b class.found={entry is not none} style.left="{at.x * 100.0}%" style.top="{at.y * 100.0}%">
        if entry is none { "?" } else { "{number + 1}" }
      </b>
    }
  </div>
  <ul class="gazetteer">
    for number, entry in @entries key number {
      found = entry else continue
      <li>
        <b class="found">"{number + 1}"</b><strong>{found.name}</strong><span>{found.remark}</span>
        <button aria-label="Rename {number + 1}, {found.name}" on.click={@renaming = number}>
          "Rename"
        </button>
      </li>
    }
  </ul>
  if @renaming is some(place) { <NameBox place={place} on.close={@renaming = none}/> }
}

fn reason_for(refusal: Refusal) -> Text {
  match refusal {
    :wrong_characters =>
      "Use only the letters A to Z, digits, spaces, full stops and question marks."
    :too_long => "That's too long. A name can have up to {longest_name} characters."
  }
}

// It's a dialog of its own, so that neither the book nor the game hears its keys.
view NameBox(place: Size, on.close) {
  var title = "Rename {gazetteer.entry_for(session.current, place).name}"
  var typed: Text = session.current.names.get(place) else ""
  var problem: Text? = none

  fn refuse(reason: Str) {
    @problem = reason
    Window.focus("place-name")
  }

  fn accept() {
    name = read_name(@typed) catch refusal { return refuse(reason_for(refusal)) }
    if session.rename(place, name) { return on.close() }
    refuse("Another tab has begun a new gecko, so nothing was named.")
  }

  <dialog.Dialog class="name-box" aria-label={@title} on.close={on.close()}>
    <form on.submit={accept()}>
      <h3>{@title}</h3>
      <label>
        "Your name for it"
        <input
          id="place-name"
          autofocus
          autocomplete="off"
          autocorrect="off"
          spellcheck="false"
          aria-invalid={@problem is not none}
          value={edit @typed}
        />
        <small>"Up to {longest_name} characters. Leave it empty for the Survey's own names."</small>
      </label>
      if @problem is some(problem) { <p role="alert">{problem}</p> }
      <footer>
        <button type="button" on.click={on.close()}>"Cancel"</button>
        <button>"Accept"</button>
      </footer>
    </form>
  </dialog.Dialog>
}

view Plates() {
  var enlarged: Plate? = none
  live filed = session.current.book.plates()

  if @filed.is_empty() {
    <p>"No plates yet. Survey what you can, and see a moult through to its stamp to earn one."</p>
  } else {
    <p>
      "White ink was eaten, and " <em>"yellow"</em> " was pinned. Choose a plate to enlarge it."
    </p>
    <ul class="plates">
      for plate in @filed key plate.revision {
        <li>
          <button class="plain" on.click={@enlarged = plate}>
            <Picture plate={plate}/>
            <Caption plate={plate}/>
          </button>
        </li>
      }
    </ul>
  }
  if @enlarged is some(plate) { <Enlargement plate={plate} on.close={@enlarged = none}/> }
}

view Caption(plate: Plate) {
  <span class="caption">
    <strong>"Plate {revision_letter(plate.revision)}"</strong>
    <span>"{anatomy.length_in_millimeters(plate.revision).to_fixed(1)} mm"</span>
    <span>{plate.judgment()}</span>
    if session.current.book.is_best(plate) { <mark>"Best"</mark> }
  </span>
}

view Enlargement(plate: Plate, on.close) {
  var zoom = Zoom.new()

  <dialog.Dialog
    class="enlargement"
    aria-label="Plate {revision_letter(plate.revision)}"
    on.close={on.close()}
  >
    // This comes first, so that it has the focus.
    <Zoomable label="Enlarged plate" zoom={edit @zoom} most={16.0} fills wheel_zooms>
      <Picture plate={plate} zoom={@zoom.scale}/>
    </Zoomable>
    <small>
      "Pinch, scroll or press + and - to zoom. Drag or use the arrow keys to look around."
    </small>
    <header>
      <Caption plate={plate}/>
      <button on.click={on.close()}>"Back"</button>
    </header>
  </dialog.Dialog>
}

// Only an enlarged picture has a `zoom`.
view Picture(plate: Plate, zoom: F64? = none) {
  var is_finished = false

  fn keep_painted(canvas: HTMLCanvasElement) {
    pen = canvas.get_context("2d") else return
    var width = 0, batches_painted = 0
    loop {
      now = await Window.next_frame()
      if @tracings_watch.sees_new_survey() { @tracings.clear() }

      // The small pictures take turns, so that a full book doesn't hold up the page.
      if zoom is not none or @frame_last_traced != now { trace_further(plate, now) }
      if width != pixels_across(canvas, zoom else 1.0) {
        width = pixels_across(canvas, zoom else 1.0)
        resize(canvas, width)
        begin_picture(pen)
        paint_outline(pen, session.current.land)
        batches_painted = 0
      }

      tracing = @tracings.get(plate.revision) else continue
      for batch in tracing.batches[batches_painted..] { batch.paint(pen) }
      batches_painted = tracing.batches.size
      @is_finished = tracing.is_finished()
    }
  }

  <canvas
    role="img"
    aria-busy={not @is_finished}
    aria-label="The markings of revision {revision_letter(plate.revision)}"
    on.mount={await keep_painted(element)}
  ></canvas>
}

// It goes up in doublings as the picture is enlarged, so that a pinch seldom has to repaint it.
fn pixels_across(canvas: HTMLCanvasElement, zoom: F64) -> Int {
  doublings = zoom.log2().ceil()
  (F64(canvas.client_width) * window.device_pixel_ratio * 2.0.pow(doublings)).to_int_clamped(
    1,
    most_pixels,
  )
}

fn resize(canvas: HTMLCanvasElement, width: Int) {
  canvas.width = width
  canvas.height = (F64(width) * frame_size.y / frame_size.x).round().to_int_clamped()
}

fn trace_further(plate: Plate, frame: F64) {
  if @tracings.get(plate.revision)?.is_finished() == true { return }
  if not @tracings.has(plate.revision) {
    filed = session.current.book.plates().map(it => it.revision)
    @tracings.retain((other, _) => filed.has(other))
    @tracings[plate.revision] = Tracing(session.current.land, plate)
  }

  if edit @tracings.get(plate.revision) is some(tracing) { tracing.add_batch(session.current.land) }
  @frame_last_traced = frame
}
