# Survey of a Gecko

This is a small game for a web browser. You are a mite, sent to survey a country of ridges, domed
hills and five suspiciously similar peninsulas. Contours and measurements draw themselves as you
walk. The country is a gecko, and every so often it peels your map off in three strips and eats it,
with you aboard if you like. The aim is to ink as much of each skin as you can, and to pin down the
parts that you want to keep. You can't lose.

## Your first survey

You need Stet, and Node 22.15 or later. In this folder, run:

    stet run --watch

1. Open http://127.0.0.1:8080. You're the red mite in the middle, and the map draws itself round
   you. The title block at the top gives Revision A, and the field note below says Landfall.
2. Press P to plant a pin where you stand. Pins left drops to 4, and a dashed yellow line shows the
   skin that the pin will hold.
3. Press T to tickle the gecko, and then touch nothing. The ground goes cloudy, and the head comes
   to tear off the skin. The tear goes round your pin, and leaves you on a scrap of your map.
4. After a little over a minute, the gecko stamps the sheet REVISED, 5% CURSORY. The title block now
   gives Revision B.
5. Press B to see Plate A in your field book, with the pinned ink in yellow. Press B again, and walk
   off with the arrow keys to do better.

If you've played before, first press ? and choose New gecko.

## How to play

| To | Do this |
|-|-|
| Walk, on the ground or on a flying strip | Use the arrow keys or WASD, or click, tap or drag |
| Plant one of your five pins, or pull one up | Press P |
| Hop off before the gulp | Press Space |
| Tickle the gecko, which starts a moult now | Press T |
| See the whole sheet | Press M |
| Zoom | Press + or -, or scroll or pinch |
| Pause, and open the field book | Press B |
| Pause, and read the manual or get a new gecko | Press ? |

P, Space, T, M, B and ? each have a button too. A click or a touch ends when you let go, wherever
that is and whatever has happened to the survey meanwhile.

### The camera

Zooming out leaves the whole sheet as it is, and zooming in goes back to the mite. For a pinch to
do that, your fingers have to end up a twentieth further apart than they began. If your device asks
for reduced motion, the camera begins on the whole sheet, where it keeps still.

Between moults and while the ground clouds, the camera that follows a walking mite keeps 32 pixels
of map between it and the field note, the title block, the buttons and the window's edge. That holds
in windows from 320 by 480 upright and from 568 by 300 on their side, once the camera has glided
back to the mite. In a low window, the note is beside the buttons.

### Moults

Unless you tickle it, the gecko moults 40 seconds after you begin to walk. You can run clear onto
the sea, which is only paper, or stay and ride a strip. A mite in the air draws nothing, and one
that's swallowed is spat out at one of the 17 named places.

Each skin is a revision of the map. Fresh skin takes no ink until its strip has been eaten. A stroke
takes 0.6 seconds to draw itself, and one that's torn off sooner is shown finished on the strip.
Contours that curl across the neck are drawn faintly, wherever that skin goes. The neck beyond them
has no scales, so it takes no ink and no pin.

Each moult adds 3% of the gecko's first length. The figures go on growing, but the picture stops at
1.6 times its first size.

### Pins and terraces

The skin round a pin stays behind for good as a scrap, and rises by a layer at each moult. A pin
that's planted in fresh skin during a moult holds the old skin beside it too. No scrap takes ink, so
whatever is pinned blank stays blank.

A pin that's left in builds a terrace, which widens by a step in each of five moults. A step is a
stretch of scraps that one moult left, so it's blank unless you surveyed that ground again. Pulling
the pin gives it back to you, and stops the widening. The terrace rises until its top is ten layers
high, and then keeps that shape, along with any pieces of it that lie across the paper.

Where terraces run together, each step stops one layer below the newest of the older steps that it
touches, or the lowest of those if they tie. If there's none, or that one stops at one layer, it
rises to ten. So no step ever sinks.

A scrap is also a lookout, as the field note tells you. You survey a tenth further for each layer of
your step's height as it's drawn, and so twice as far from ten layers up. Places are still found
only at close range.

A mite that's sent to a terrace's top, or to a step that shows, ends on that spot from any side. One
that's sent to a face heads for that point of the picture, so it stops at the face's top or its
foot, or else behind it. Whatever part of a walking mite is behind a terrace is drawn see-through,
in dashed lines.

### The score

A revision's score is the percentage of its scales that were ever inked, rounded down, whether
they've since been pinned or eaten. Scales under earlier revisions' scraps are left out, and if none
remain the score is 100. During a moult, ink on old skin still counts, and ink on fresh skin belongs
to the next revision. Surveyed, in the title block, is the score so far.

The stamp gives the score and a verdict, which is CURSORY from 0, ADEQUATE from 25, THOROUGH from 70
and DELICIOUS from 95. The field note gives both too, and says when the score beats every earlier
one. It calls the first score the best so far.

### The field book

Each stamped revision is filed as a plate. It shows the gecko's outline with that revision's
markings where they lay, white if eaten and yellow if pinned, and gives the letter, length, score
and verdict. Choose a plate to enlarge it. The book keeps the latest twelve, newest first, and then
the best ever, which it marks. The earlier plate wins a tie.

The gazetteer has a key map of the mite and all the places. A found place is listed with its remark,
under its name in the revision whose skin or scrap lies on top there. An unfound one is only a
question mark on the map, even if its lettering has been drawn. The mite's dot lies beneath those
marks, and grows when it's near one, so that both show. Until the head first comes, the map shows
only the ground that you've surveyed, so as not to give the gecko away.

### Naming places

Each place that the gazetteer lists has a Rename button. It opens a text box, with your name for the
place if you've given one. Enter or Accept accepts, and Escape or Cancel goes back to the book.
Nothing that you type there acts as a game key.

Spaces at the ends are dropped, and runs of them become one. What's left may have up to 12
characters, which can be letters from A to Z in either case, digits, spaces, full stops and question
marks. Anything else is refused with the reason, and stays in the box. Two places may share a name,
and a place can be renamed any number of times. An empty box goes back to the Survey's own names.

Your name lasts from revision to revision. The gazetteer gives it at once, as you typed it, even if
a scrap there says something else. The field note announces it just as it does a place that you've
found, for five seconds of play, unless it has more urgent news such as a wait or a ride.

The mite letters your name in capitals on each scale that it surveys from then on, in the usual
name's position, size and slant. Contours keep clear of it. A summit isn't marked if it's too close
to either your name or the Survey's. Ink that's already down never changes, so a place that you
rename when it's half lettered has part of each name until the next revision.

### Leaving and coming back

The survey, with its book and your names, is saved in the browser every two seconds, when you let go
of the keys, when you name a place and when you leave. If a save fails, the page says so and keeps
trying. A new gecko empties the book and forgets your names.

What you come back to depends on when you left.

- If the 40 seconds hadn't begun, the gecko is still asleep.
- If you left before the first tear, you have the same time left. Everything keeps still until you
  walk, plant or pull a pin, or tickle.
- If you left between the start of the first tear and the end of the last gulp, you're at that point
  of that moult. Everything keeps still until you walk, hop off, or plant or pull a pin. A rider
  comes back aboard, a falling mite on the ground below, and a swallowed one where it would have
  landed.
- If you left later, it's the next revision, and the last one has been stamped and filed.

Tabs share one survey, and only the one that you played last saves it. Another catches up when you
next play in it, or open its field book. If you play by using a pin, hopping or tickling, it only
catches up, so press again. A tap or a drag both catches up and leads the mite. Naming a place
catches up and then takes the name, unless that brings a new gecko, in which case the box says so.

A save from a version with no book or no names loads without them. If one with no book was left in
mid-moult, it scores and files only the markings that it still has. An edited save loses any plate
that can't have been filed, and any name that can't have been given.

A save is unreadable if its text is damaged, or if it has more than 1,000,000,000,000 moults or
gulps, or a moult that couldn't happen. Its text is then kept under "survey.unread".

## Limits

- Stet's pages are experimental, and this one has only been tried in Chromium.
- An unreadable save becomes a new gecko with no message.
- A browser that's killed may lose its last minute of saves.
- On a phone, the notice of a failed save covers the toolbar, and once it's dismissed nothing shows
  that saves still fail.
- A tab that still runs a version without the book drops the book if it saves. One without names
  drops those, and all the ink then has the Survey's names.
- A gazetteer that was already open offers an empty box for a place that another tab has since
  named, and accepting it erases that name.
- A name that's given while the ground is cloudy may never be announced.
- At 320 pixels wide, the title block runs off the screen.
- A second finger can't press a button.
- P does nothing with a Russian keyboard layout.
- Pieces of a terrace that lie across the paper are matched to it by where they lie. That can go
  wrong for a pin that's planted just as the tear crosses its ground. At about one spot in fifty,
  some steps then stop at other heights.
- Plates are drawn one after another when the book is first opened, and are dim until they're done.
  Thirteen fully inked ones take about twelve seconds. One that you enlarge doesn't wait its turn.
- Terraces are painted afresh while the camera zooms or they grow, so a gecko with many of them is
  slower at those times.

The table gives frames a second at 900 by 540, in headless Chromium on four cores with no graphics
card. A range covers two runs of slow/frame_rates.mjs. The five pins were left in the back of Sheet
7 for ten moults.

| | Standing | Walking | Zooming | Whole sheet | Tickle to last gulp | Whole moult |
|-|-|-|-|-|-|-|
| A new gecko | 60 | 60 | 52 to 58 | 50 to 60 | 34 to 48 | 37 to 50 |
| Five pins | 60 | 58 to 59 | 36 to 53 | 45 to 55 | 28 to 35 | 30 to 36 |

## What's proved, and what's only tested

The skin is a few thousand scales, and every marking is a short stroke that belongs to one of them.
A ledger says whether each scale's skin is on the ground, in the strip or left as a scrap, and the
canvas is painted from that.

The proofs are mostly about that ledger, as time passes and as you walk, hop, tickle, use a pin or
name a place. They don't rule out a panic. Anything above that isn't called proved below is at most
tested, and that includes these parts of every promise:

- It's only tested that the mite inks the ground round it, which contours, figures and names it
  draws, and that the canvas shows what the ledger says.
- Storing a save, loading it and sharing it between tabs are only tested. What goes into a save is
  proved, where a promise says so.
- Saves and plates hold no strokes, but only which scales were inked and with which names. It's only
  tested that the same strokes come back from those.
- The controls, the camera's movements, the title block, the field note and the book's pages are
  only tested.

**The strip carries exactly the markings that vanished from the ground.** It's proved that ink
leaves the ground only to join the strip, stroke for stroke. The strip takes nothing but unpinned
skin from the ground, and no scale twice. It keeps it all until the gulp, and the ground that it
left stays blank until then. A save lists just the scales that are inked and those that are in the
air. While a moult waits for you, nothing moves and nothing is drawn.

It's only tested that a moult does peel every scale, and that the strip starts where the skin lay
and ends in the mouth.

**Pinned scraps stay where you saved them.** It's proved that no skin within two scales of a pin
joins the strip. When the tear reaches pinned skin, that keeps its markings and gains a layer.
Nothing that you or the gecko does moves, loses or draws over a scrap, and each stands from one to
ten layers high. The gecko never moves a pin, and planting or pulling one leaves the others alone. A
save lists just the scraps and pins that there are.

It's only tested how much further a pin holds from moult to moult, which pin the key picks, and that
terraces keep their steps.

**A plate has exactly the markings that its strips carried off and its pins saved, and never
changes.** It's proved that an inked scale is recorded as eaten if it joins the strip, or as pinned
if it stays as a scrap, and that nothing later alters that. The stamp files one plate, with that
record of every scale, and nothing else changes the book. Filing keeps the eleven plates before it
as they were, and the best unless it's beaten. No revision is among the latest twelve twice. A save
in mid-moult lists just the scales whose ink has been carried off.

It's only tested that the book lists the best after the twelve, and that a save has the plates,
including the one that was due if you left just before the stamp.

**A score counts all of a revision's ink.** It's proved that a plate's score is worked out as above,
from every scale that no earlier scrap covers, and is 100 only if none of those is blank. No ink
stops counting while its revision lasts, and none is added from off the ground. A save that's made
before the first tear has the gecko's clock, once that has started.

It's only tested that Surveyed is the same score so far. The verdicts, what the stamp says and how
far a lookout sees are only tested too.

**Naming a place changes nothing else.** It's proved that it sets or removes that place's name, and
leaves the other names, the ink, the book, the score, the places found, the gecko's clock and any
wait as they were. Only a found place can have a name of yours. The gazetteer gives each with its
usual remark, and a save has just those names. A name is refused just when it's too long or has a
character that isn't allowed, once spare spaces are gone. A plate is filed with the names that the
ledger has for each scale's ink.

It's only tested which characters are allowed and which spaces are dropped, that a refused or
cancelled name changes nothing, that a name lasts through a moult, and that a save has the names in
old ink.

**Being swallowed only gets you spat out somewhere interesting.** It's proved that it costs no pin,
no place that you've found, and no ink but the strip's. Neither the gulp nor the flight stalls, and
no mite is still inside once the gulp is over. You land right on a place, which is one that you
haven't found for as long as there is one. A save that's made on the way puts you on such a place
too. A rider can always hop off, and is saved aboard on its own spot.

It's only tested that it's all over within seconds, that the place is on the gecko and then counts
as found, and that a mite that stays aboard is swallowed and one that hops off isn't.

**Zooming out never makes the picture larger.** It's proved that a zoom out never raises the zoom
that you've chosen, that a zoom in never lowers it, and that each treats the whole sheet as above.

It's only tested that a lower zoom gives a picture that's no larger, and which way each key, the
wheel and a pinch zoom.

**A mite that looks to be standing on a terrace is on it,** and **nothing that you do in any tab
leaves the mite unable to walk.** These two are only tested.

It's also proved that no place is found twice, that the gazetteer has an entry for just the found
ones, and that the picture's growth factor never passes its limit. The Survey's own names, the key
map and that the picture does grow are only tested.

A few things are checked as the game runs. A rider must be on a scale. A survey can't begin with
skin that's missing, too new or in the air from the wrong strip, or with a plate of a revision that
isn't over.

## Working on it

The page is written in Stet, and draws on a 2D canvas.

    stet test           # runs the tests, of which the page's need Chromium
    stet test --scripts # also runs test/, which needs chromium on the PATH or in CHROME_PATH
    stet prove          # proves the claims
    stet release        # writes the site to site/dist

| In site/src | What's there |
|-|-|
| geometry/ | Points, curves and the grid of scales |
| country/ | The gecko's shape and hills, each revision's contours, names and figures, and what a given name may be |
| rules/ | The ledger (skin), terraces, the moult, the mite, the score, the book and saves, with no page in them |
| paint/ | Where the camera looks, and everything that's drawn on a canvas |
| the rest | The page's survey and save (session), camera (viewfinder), input (controls), canvas (stage), panels and field book |

Tests share their helpers through each folder's helpers.tests, and through pixels.tests for reading
the canvas. The models that they compare with are kept apart from the code that they check. These
are the broadest tests, and what they can miss.

- rules/plays.tests plays 20 seeded random games of three moults, with pins, names and reloads. It
  compares every step, and then each plate, with a plain model.
- picture.tests plays one survey with and without its ink, and compares the pixels. It samples up to
  60 of each kind, so a few wrong strokes could get past it. It only looks at the whole sheet, and
  skips what's hidden.
- rules/ground.tests measures seeded random terraces after every strip. Its pins come and go between
  strips, but not during a tear.
- rules/saved.tests loads the first version's save, and holds every scale and place to its number. A
  change of shape that renumbers the scales fails there, and has to convert old saves.
- session.tests fills the storage and plays two tabs at once. Its browser can't take the focus from
  a window that stays in sight, so it lets go of a key instead.
- test/frame_work.mjs counts the lines that a frame paints, with up to the whole gecko terraced.
  slow/frame_rates.mjs times real frames, and is run by hand.

The page uses Stet's look, icons, dialog, tabs, tooltips, shortcuts and extra/gestures.
extra/zoomable enlarges plates, but not the sheet, where the camera follows the action and a drag
leads the mite. The page leaves out toasts, since the field note describes the present moment and
shouldn't pile up or time out.
