# Survey of a Gecko

You are a mite, sent to survey a country of ridges, domed hills and five suspiciously similar
peninsulas. Contours and measurements draw themselves as you walk. Then the ground goes cloudy, and
the country peels your map off in three strips and eats it, with you aboard if you like.

It's a web page that draws on a 2D canvas, written in Stet. Stet's pages are experimental, and this
one has only been tried in Chromium.

    stet run --watch    # serves the page, and needs Node 22.15 or later
    stet test           # runs the tests, of which the page's need Chromium
    stet prove          # proves the claims
    stet release        # writes the site to site/dist

## How to play

| To | Do this |
|-|-|
| Walk, on the ground or on a flying strip | Arrow keys or WASD, or click, tap or drag |
| Plant one of your five pins, or pull one up | P |
| Hop off before the gulp | Space |
| Start a moult now | T. Otherwise one comes 40 seconds after you begin to walk |
| See the whole sheet | M. Scroll or pinch to zoom |
| Pause, read the manual, or get a new gecko | ? |

Each of those five keys has a button too. The survey is saved in the browser. If you leave once
the skin has begun to tear, you come back to the end of that moult. If your device asks for reduced
motion, the camera begins on the whole sheet, where it keeps still.

## The rules that it keeps

The skin is a few thousand scales. Every marking, down to the lettering, is a short stroke that
belongs to one scale. site/src/rules/skin.stet moves each scale's patch of skin between the ground,
the strip and the scraps, and the canvas is painted from that ledger. The proofs cover calls that
return, and don't rule out a panic.

**The strip carries exactly the markings that vanished from the ground.**
- Proved: peeling a scale that isn't held adds just the patch that showed there to the strip, and
  leaves that scale blank and all the others alone. Peeling a held one adds nothing. No patch is in
  the air and on the ground at once, and surveying and pinning never change the strip.
- Only tested: that a moult peels every scale once, that the ribbon starts where the skin lay and
  ends in the mouth, and, from a sample of pixels, that the canvas shows the ink in the air and not
  on the ground.

**Pinned scraps stay where you saved them.**
- Proved: a pin holds the scale that it's planted in, and a held scale keeps its markings and gains
  a layer when the tear reaches it. No scrap is moved, lost or drawn over by time passing, or by
  planting or pulling a pin.
- Only tested: how far a pin holds, how the terraces widen and are drawn, and that they outlast a
  reload.

**Being swallowed only gets you spat out somewhere interesting.**
- Proved: moving the mite, which includes swallowing it, changes none of the drawing, the pins or
  the places found. The function that chooses a landing place picks one that hasn't been found, for
  as long as there is one.
- Only tested: that the gecko does spit, and that the mite lands on that place.

The measurements, the controls and the panels are only tested.

## What the brief left open

- A scrap is for good. Pulling its pin gives you the pin back, and stops the terrace widening.
- A pin's terrace widens for five moults. It's drawn up to ten layers high.
- The sea is paper, and you can run clear onto it.
- Each moult adds 3% of the gecko's first length. The figures go on growing, but the picture stops
  at 1.6 times its first size.
- Fresh skin takes no ink until its strip has been eaten.

## Where things are

| In site/src | |
|-|-|
| geometry/ | Points, curves and the grid of scales |
| country/ | The gecko's shape, its seeded hills, and the contours, names and figures of each revision |
| rules/ | The skin, the moult, the ribbon, the head, the mite and saving, with no page in them |
| paint/ | The camera, and everything that's drawn on the canvas |
| the rest | The page: its state (session), input (controls), canvas (stage) and panels |

It uses Stet's look, icons, dialog, tooltips, shortcuts and extra/gestures. It leaves out
extra/zoomable, since the camera follows the action and a drag leads the mite, and toasts, since the
field note describes the present moment and shouldn't pile up or time out.
