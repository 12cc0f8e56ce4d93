# Survey of a Gecko

You are a mite, sent to survey a country of ridges, domed hills and five suspiciously similar
peninsulas. Contours and measurements draw themselves as you walk. Then the ground goes cloudy, and
the country peels your map off in three strips and eats it, with you aboard if you like.

It's a web page that draws on a 2D canvas, written in Stet. Stet's pages are experimental, and this
one has only been tried in Chromium.

    stet run --watch    # serves the page, and needs Node 22.15 or later
    stet test           # runs the tests, of which the page's need Chromium
    stet test --scripts # also runs test/, which needs chromium on the PATH or in CHROME_PATH
    stet prove          # proves the claims
    stet release        # writes the site to site/dist

## How to play

| To | Do this |
|-|-|
| Walk, on the ground or on a flying strip | Arrow keys or WASD, or click, tap or drag |
| Plant one of your five pins, or pull one up | P |
| Hop off before the gulp | Space |
| Start a moult now | T. Otherwise one comes 40 seconds after you begin to walk |
| See the whole sheet | M |
| Pause, and open the field book | B |
| Zoom | + and -, or scroll or pinch |
| Pause, read the manual, or get a new gecko | ? |

P, Space, T, M, B and ? each have a button too. If your device asks for reduced motion, the camera
begins on the whole sheet, where it keeps still. Zooming out leaves the whole sheet as it is.
Zooming in goes back to the mite, which by a pinch takes fingers a twentieth further apart than they
began.

Between moults, and while the ground clouds, the camera that follows a walking mite keeps it clear
of the field note, the title block and the buttons, with 32 pixels of map on every side. That holds
from 320 by 480 upright and from 568 by 300 on its side, once the camera has glided back to the
mite. In a low window, the note is beside the buttons.

The survey is saved in the browser every two seconds, when you let go of the keys, and when you
leave. If a save fails, the page says so and keeps trying.

If you leave between the start of the first tear and the end of the last gulp, you come back to that
point of that moult. Everything keeps still until you walk, hop off, or plant or pull a pin. A rider
comes back aboard, a falling mite on the ground below, and one that had been swallowed where it
would have landed. Leave later and it's the next revision, with the last one stamped and filed.

Leave before the first tear and you come back with the same time left. Everything keeps still until
you walk, plant or pull a pin, or tickle. If the 40 seconds hadn't begun, the gecko is still asleep.

A save is unreadable if it has more than 1,000,000,000,000 moults or gulps, or a moult that couldn't
happen. The page then begins a new gecko, and keeps the old text under "survey.unread".

Tabs share one survey, and only the one that you played last saves it. Another catches up when you
next play in it, or open its field book. If that's by using a pin, hopping or tickling, it only
catches up, so press again. A tap or a drag both catches up and leads the mite.

A press ends when you let go, wherever that is and whatever has happened to the survey meanwhile.

### The score

A revision's score is the percentage of its scales that were ever inked in that revision's skin,
rounded down, whether they've since been pinned or eaten. Scales under earlier revisions' scraps are
left out, and if none remain it's 100. During a moult, ink on old skin still counts, and ink on
fresh skin belongs to the next revision. Surveyed, in the title block, is the score so far.

The stamp adds the score and a verdict: CURSORY from 0, ADEQUATE from 25, THOROUGH from 70 and
DELICIOUS from 95. The field note gives both, and says when the score beats every earlier one. It
calls the first plate the best so far.

### The field book

Each stamped revision is filed once as a plate, which never changes. It shows the gecko's outline
with that revision's markings where they lay, white if eaten and yellow if pinned, and gives the
letter, length, score and verdict. Choose a plate to enlarge it. The book keeps the latest twelve,
newest first, and also the best ever, which it marks. The earlier plate wins a tie.

The gazetteer has a key map of the mite and all 17 places. A found place is listed with its remark,
under your name for it, or else its name in the revision whose skin or scrap lies on top there. An
unfound one is only a question mark on the map, even if its lettering has been drawn. The mite's dot
lies beneath those marks, and grows when it's near one, so that both show. Until the head first
comes, the map shows only the ground that you've surveyed, so as not to give the gecko away.

The book is saved and shared between tabs with the rest of the survey, and a new gecko empties it.
A save from before there was a book loads with an empty one. If it was left in mid-moult, it scores
and files only the markings that it still has. A plate that can't have been filed, as in a save
that's been edited, is left out.

### Naming places

Each place that the gazetteer lists has a Rename button. It opens a text box, with your name for the
place if you've given one. Enter or Accept accepts, and Escape or Cancel goes back to the book.
Nothing that you type there acts as a game key.

Spaces at the ends are dropped, and runs of them become one. What's left may have up to 12
characters: letters from A to Z in either case, digits, spaces, full stops and question marks.
Anything else is refused with the reason, and stays in the box. Two places may share a name, and a
place can be renamed any number of times. An empty box goes back to the Survey's own names.

Your name lasts from revision to revision. The gazetteer gives it at once, as you typed it, even if
a scrap there says something else. The field note announces it just as it does a place that you've
found: for five seconds of play, unless it has more urgent news, such as a wait or a ride.

The mite letters it in capitals on each scale that it surveys from then on, in the usual name's
position, size and slant. Contours keep clear of it, and a summit that's too close isn't marked. Ink
that's already down never changes, on the ground, a strip, a scrap or a plate. So if you rename a
place that's half lettered, it has part of each name until the next revision.

A name that's refused or cancelled changes nothing. Naming a place never changes Surveyed, the
places found or the gecko's clock, and doesn't end a wait.

Names are saved at once and shared between tabs, and a new gecko forgets them. A tab that has fallen
behind catches up and then takes the name, unless that brings a new gecko, when it says so. A save
from before there were names loads with none. A name that can't have been given, as in a save
that's been edited, is left out.

### Lookouts

A mite that stands on a scrap surveys a tenth further for each layer of that step's height as drawn,
so twice as far from ten layers up. The field note says so. Places are still found only at close
range, scraps and damp skin take no ink, and a mite in the air draws nothing.

## The rules that it keeps

The skin is a few thousand scales. Every marking, down to the lettering, is a short stroke that
belongs to one scale. site/src/rules/skin.stet keeps a ledger of whether each scale's skin is on the
ground, in the strip or left as a scrap, and the canvas is painted from that.

The proofs are about that ledger, as time passes and as you walk, hop, tickle, use a pin or name a
place. They don't rule out a panic. For every rule below, these parts are only tested:

- **Drawing:** that the mite inks the ground round it, which contours, figures and names it draws,
  and that the canvas shows what the ledger says.
- **Getting your work back:** storing a save, loading it, and sharing it between tabs. Only what
  goes into a save is proved, where a rule says so.
- **Drawing old ink again:** saves and plates hold no strokes, only which scales were inked and with
  which names. That the same strokes come back from those isn't proved.
- **The page:** the controls, the camera, the title block, the field note and the book's pages.

**The strip carries exactly the markings that vanished from the ground.**
- Proved: ink leaves the ground only to join the strip, stroke for stroke. The strip takes nothing
  but unpinned skin from the ground, and no scale twice. It keeps it all until the gulp, and the
  ground that it left stays blank until then. A save lists just the scales that are inked and those
  that are in the air. While a moult waits for you, nothing moves and nothing is drawn.
- Only tested: that a moult does peel every scale, and that the strip starts where the skin lay and
  ends in the mouth.

**Pinned scraps stay where you saved them.**
- Proved: no skin within two scales of a pin joins the strip. When the tear reaches pinned skin, it
  keeps its markings and gains a layer. Nothing that you or the gecko does moves, loses or draws over
  a scrap, and each stands from one to ten layers high. The gecko never moves a pin, and planting or
  pulling one leaves the others alone. A save lists just the scraps and pins that there are.
- Only tested: how much further a pin holds from moult to moult, which pin the key picks, and that
  terraces keep their steps.

**A plate has exactly the markings that its strips carried off and its pins saved, and never
changes.**
- Proved: an inked scale is recorded as eaten if it joins the strip, or as pinned if it stays as a
  scrap, and nothing later alters that. The stamp files one plate, with that record of every scale.
  Nothing else changes the book. Filing keeps the eleven plates before it as they were, and the best
  unless it's beaten. No revision is among the latest twelve twice. A save in mid-moult lists just
  the scales whose ink has been carried off.
- Only tested: that the book lists the best after the twelve, and that a save has the plates,
  including the one that was due if you left just before the stamp.

**A score counts all of a revision's ink.**
- Proved: a plate's score is the inked share of the scales that count, rounded down, and is 100 only
  if none of them is blank. Every scale counts unless an earlier revision's scrap is on it. No ink
  stops counting while its revision lasts. A mite that's off the ground draws nothing. A save that's
  made before the first tear has the gecko's clock, once that has started.
- Only tested: that Surveyed is the same score so far, the verdicts, what the stamp says, and how far
  a lookout sees.

**Naming a place changes nothing else.**
- Proved: it sets or removes that place's name. It leaves the other names, the ink, the book, the
  score, the places found, the gecko's clock and any wait as they were. Only a found place can have a
  name of yours. The gazetteer gives each with its usual remark, and a save has just those names. A
  name is accepted if it has at most 12 allowed characters once spare spaces are gone, and refused
  otherwise. A plate is filed with the names that the ledger has for each scale's ink.
- Only tested: which characters are allowed, dropping the spaces, that a refused or cancelled name
  changes nothing, that a name lasts through a moult, and that a save has the names in old ink.

**Being swallowed only gets you spat out somewhere interesting.**
- Proved: it costs no pin, no place that you've found, and no ink but the strip's. Neither the gulp
  nor the flight stalls, and no mite is still inside once the gulp is over. You land right on one of
  the 17 places, which is one that you haven't found for as long as there is one. A save that's made
  on the way puts you on such a place too. A rider can always hop off, and is saved aboard on its own
  spot.
- Only tested: that it's all over within seconds, that the place is on the gecko and then counts as
  found, and that a mite that stays aboard is swallowed and one that hops off isn't.

**Zooming out never makes the picture larger.**
- Proved: a zoom out leaves the whole sheet as it is, and never raises the zoom. A zoom in leaves
  the whole sheet for the mite, and never lowers the zoom.
- Only tested: that a lower zoom gives a picture that's no larger, and which way each key, the wheel
  and a pinch zoom.

**A mite that looks to be standing on a terrace is on it,** and **nothing that you do in any tab
leaves the mite unable to walk.** These two are only tested, and so is keeping the mite clear of the
panels.

It's also proved that no place is found twice, that the gazetteer has an entry for just the found
ones, and that the picture's growth factor never passes 1.6. The Survey's own names, the key map and
that the picture does grow are only tested.

A few things are checked as the game runs. A rider must be on a scale. A survey can't begin with skin
that's missing, too new or in the air from the wrong strip, or with a plate of a revision that isn't
over.

### Frame rates

These are frames a second at 900 by 540, in headless Chromium on four cores with no graphics card,
as slow/frame_rates.mjs measures them. A range gives the results of two runs. The five pins
were left in the back of Sheet 7 for ten moults.

| | Standing | Walking | Zooming | Whole sheet | Tickle to last gulp | Whole moult |
|-|-|-|-|-|-|-|
| A new gecko | 60 | 60 | 52 to 58 | 50 to 60 | 34 to 48 | 37 to 50 |
| Five pins | 60 | 58 to 59 | 36 to 53 | 45 to 55 | 28 to 35 | 30 to 36 |
| Five pins, before terraces were made quicker | 4 to 5 | 6 to 8 | 10 to 11 | 10 to 11 | 7 | 11 to 14 |

Terraces are kept as pixels while the camera rests or slides, and painted afresh while it zooms or
they grow. So a gecko with far more of them is still slower at those times.

### What the tests do

- rules/plays.tests plays 20 seeded random games of three moults, in which pins are planted and
  pulled, places are renamed and the survey is reloaded while the skin tears. After every step it
  compares each scale, the strip, the pins, the scores and any landing with a plain model, which a
  reload doesn't change. At the end it compares each plate, stroke for stroke.
- rules/renaming.tests reads given names back from the ink, and renames and reloads in each phase of
  a moult. country/chart.tests letters twelve capitals at every place. name_box.tests works the text
  box by keys, on a phone and in two tabs at once.
- rules/book.tests leaves in each phase of a moult and compares the plates, loads a moult that the
  last version without a book saved, and compares the book with a list of every score.
- field_book.tests reads the book back by keys and at a phone's size, and samples 90 pixels of an
  enlarged plate.
- rules/returning.tests leaves in each phase of a moult, and compares what comes back.
- rules/ground.tests builds seeded random terraces, alone, close together and overlapping, and
  measures them after every strip. Its pins come and go between strips, but not during a tear.
- rules/mite.tests sends the mite from all sides to random spots of random terraces, and tells which
  are in view by walking the line of sight. terraces.tests reads the middle of the mite at 16 spots,
  in view and hidden, and compares a line across a terrace after a walk with one after a reload.
- controls.tests interrupts a finger's press and a mouse's in five ways, and then taps, drags and
  pinches. test/lost_release.mjs never lets go at all.
- panels.tests finds the mite on the canvas and measures the panels in about 45 windows, and while
  it walks at the closest zoom in three.
- test/frame_work.mjs counts the lines that a frame paints, with up to the whole gecko terraced.
  slow/frame_rates.mjs times real frames, and is run by hand.
- picture.tests plays one survey in two browsers, with and without its ink, and compares their
  pixels. It looks at each strip of two moults, and again after a reload and after another tab's
  save. Each look takes up to 60 pixels of each kind of spot where ink should or shouldn't be, so a
  few wrong strokes could get past it. It only looks at the whole sheet, and skips what's hidden.
- rules/saved.tests loads a save from the first version, and holds every scale and place to its
  number. So a change of shape that renumbers the scales fails there, and has to convert old saves.
  Both it and app.tests reload while the mite is riding, falling, swallowed and being spat out. It
  also sets each number in a save to six extremes, and plays on from each that can be read.
- session.tests fills the storage, plays two tabs at once and by turns, and changes the save behind
  a tab's back. Its browser can't take the focus from a window that stays in sight, so it lets go of
  a key instead.

## Other rules and limits

- A scrap is for good. Pulling its pin gives you the pin back, and stops the terrace widening.
- No scrap takes ink, so one that's pinned blank stays blank. That includes each new step of a
  terrace that you didn't revisit.
- A pin's terrace widens for five moults, by a step each time. It rises until its top is ten layers
  high, and then keeps that shape, along with any pieces of it that lie across the paper. Those
  are matched to their terrace by where they lie. That can go wrong for a pin that's planted just as
  the tear crosses its ground: at about one spot in fifty, some steps then stop at other heights.
- Where terraces run together, each step stops one layer below the newest of the older steps that it
  touches, or the lowest of those if they tie. If there's none, or that one stops at one layer, it
  rises to ten. So no step ever sinks. A step is a stretch of scraps that one moult left.
- A pin that's planted in fresh skin during a moult holds the old skin beside it too.
- A mite that's sent to a terrace's top, or to a step that shows, ends on that spot from any side.
  One that's sent to a face heads for that point of the picture, so it stops at the face's top or
  its foot, or else behind it.
- Whatever part of a walking mite is behind a terrace is drawn see-through, in dashed lines.
- The sea is paper, and you can run clear onto it.
- Each moult adds 3% of the gecko's first length. The figures go on growing, but the picture stops
  at 1.6 times its first size.
- Fresh skin takes no ink until its strip has been eaten.
- Wet ink flies whole. A stroke takes 0.6 seconds to draw itself, and one that's torn off sooner is
  shown finished on the strip.
- Contours that curl across the neck are drawn faintly, wherever that skin goes. The neck beyond
  them has no scales, so it takes no ink and no pin.
- Plates are drawn one after another when the book is first opened, and are dim until they're done.
  Thirteen fully inked ones take about twelve seconds. One that you enlarge doesn't wait its turn.
- A tab that still runs a version without the book drops the book if it saves. One without names
  drops those, and all the ink then has the Survey's names.
- A summit that the Survey's own name crowds out stays unmarked, even if your name is shorter.
- A browser that's killed may lose its last minute of saves.
- A gazetteer that was already open offers an empty box for a place that another tab has since
  named, and accepting it erases that name.
- An unreadable save becomes a new gecko with no message.
- A name that's given while the ground is cloudy may never be announced.
- At 320 pixels wide, the title block runs off the screen.
- On a phone, the notice of a failed save covers the toolbar, and once it's dismissed nothing shows
  that saves still fail.
- A second finger can't press a button.
- P does nothing with a Russian keyboard layout.

## Where things are

| In site/src | |
|-|-|
| geometry/ | Points, curves and the grid of scales |
| country/ | The gecko's shape, its seeded hills, the contours, names and figures of each revision, and what a given name may be |
| rules/ | The skin, its terraces, the moult, the ribbon, the head, the mite, the score, the book and saving, with no page in them |
| paint/ | The camera, and everything that's drawn on a canvas |
| the rest | The page: its state (session), input (controls), canvas (stage), panels and field book |

It uses Stet's look, icons, dialog, tabs, tooltips, shortcuts and extra/gestures. extra/zoomable
enlarges plates, but not the sheet, where the camera follows the action and a drag leads the mite.
It leaves out toasts, since the field note describes the present moment and shouldn't pile up or
time out.
