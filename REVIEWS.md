# Reviews

## 2027-01-08, of efc204c

I drove the built page in headless Chromium by keys, mouse and touch, at widths from 320 to 1100. I
tried the name box's keys and focus, two tabs by turns, a tab with the previous version, a full
storage, a save cut short, a killed browser, a full book, and a moult with a pin in a name.

Throwaway tests of the rules found nothing. They named all 17 places at once on five seeds, played
three random games of 16 moults with pins, renames and reloads, and compared unnamed ink with the
previous version's. No real phone or other browser was tried.

### Bugs

**1. After one drag in a tab that's behind, taps no longer move the mite until the page is
reloaded.**

- Input: open the page on a touch screen (390 by 700). Open it in a second tab, plant a pin there,
  and go back to the first. Put a finger on the map, drag it down for a second or so, and lift it
  over the Tickle button. Then tap or drag anywhere on the map.
- Right answer: the tab catches up, and the mite walks to each tap and follows each drag. README.md
  says that a tab "catches up when you next play in it", and that you walk by "click, tap or drag".
  The same gestures work if there's no second tab, and so do taps if the finger lifts over the map.
- What it did: the tab caught up, but from then on taps did nothing, and a one-finger drag zoomed.
  The mite stayed at (-297, 347). Opening the field book didn't help, and nor did New gecko: its mite
  couldn't walk either. A phone has no other way to walk, and nothing says to reload.
- With a mouse, let go over a button or outside the window. The mite then follows the pointer with
  no button held, until the next click on the map. It walked from (-407, 346) to (-691, 298).

### For the owner to decide

README.md allows each of these, or doesn't rule it out. I saw them all.

- **A tab with the previous version erases every name.** I left one open, lettered and pinned Mount
  Mum in a new tab, and took a step in the old one. The name was gone, and the ink under the pin read
  RIB COUNTRY. Neither tab said anything.
- **A killed browser loses names that were "saved at once".** A name was gone after a kill 0.5, 3 or
  10 seconds later. README.md allows a minute. `stet doc PAGES.saving` has a kind of slot that
  outlasts a kill.
- **An unreadable save becomes a new gecko without a word.** With the save's last 20 characters cut
  off, the page just says Landfall. The old text is kept, but a player can't tell or get it back.
- **A book that was already open can erase a name from another tab.** Open the gazetteer in two tabs,
  and name a place Home in one. In the other, that place's Rename opens an empty box, and Enter
  removes Home.
- **The field note may never give a new name.** The ticket says "at once". Tickle, rename a place
  while the ground is cloudy, and close the book: the moult's notes outlast the name's five seconds.
- **At 320 pixels wide, the title block runs off the screen,** and cuts the end off "Swallowed".

Two other gaps that README.md names did no harm. Of 151 pins planted as the tear crossed them, one
left a terrace with steps of other heights. A full book's plates took 12 seconds to draw.

## 2027-01-08, second review, of f404465

The code is the same as above, so I left names and tabs alone. I drove the built page in headless
Chromium, with its clock sped up during moults, and tried walking among tall terraces, saves of 40
and 120 moults, zooming, two fingers, a phone on its side, blocked storage, the Back button in
mid-ride, and game keys in the manual, the New gecko question and an enlarged plate.

Throwaway tests of the rules found nothing. One played 120 moults with pins that kept moving. Six
random games, three of them at uneven frame rates, checked that the save was readable at every
change of phase, and compared reloads at random moments. No real phone, GPU or other browser was
tried.

### Bugs

**1. A mite that's sent to the top of a terrace from the north is shown there, but isn't on it. It
can't pull the pin at its feet, has no lookout, and can be carried off and swallowed.**

- Input: on a new gecko, walk to Cape Again and plant a pin, at (-188, 292). Stay there for three
  moults. Tap the paper above the toe, and then tap the foot of the pin.
- Right answer: the mite stands on the terrace by its pin, with Pull pin and a lookout, as it does
  after two moults. README.md says that a mite on a scrap surveys further and that "the field note
  says so". Its one exception is for a terrace's face, and this is the middle of the top. If the
  mite is really somewhere else, it mustn't be shown on top.
- What it did: the mite was drawn on the terrace, touching the pin, just as before it left. But the
  button was a disabled Plant pin, and there was no lookout. Tapping the pin again changed nothing.
  The save had the mite at (-191, 248), on the paper behind the toe. After six moults it was at
  (-191, 218).
- Inland, it's swallowed. Plant a pin at (-310, -287), pull it after one moult, and stay for nine
  more. Click 200 pixels above the mite in a window of 900 by 540, and then click the middle of the
  scrap's top. The mite was drawn in the middle of the top, but was saved at (-310, -380). I tickled,
  and the strip took it and it was swallowed, though the scrap stayed.

**2. Zooming out from the whole sheet zooms in.** This is a small one.

- Input: in a window of 900 by 540, press M and then the minus key. Or on a touch screen, tap Whole
  sheet and pinch two fingers a little way together.
- Right answer: the picture gets smaller, or stays as it is. The manual calls that key "Zoom out".
- What it did: the picture grew to nearly three times its size by the key, and about twice by the
  pinch, and the camera went back to following the mite.

### For the owner to decide

README.md doesn't rule these out. I saw them all.

- **Terraces slow the picture a lot, and for good.** At 900 by 540, a new gecko ran at 60 frames a
  second. With five pins left in its back for ten moults it ran at 8, and at 6 during a moult. A save
  of 40 moults ran at 2 on the whole sheet, at 1100 by 700. That's with no GPU, and little of the
  time was in the script, so try it on a real phone.
- **On a phone on its side, the field note can hide the mite.** On a terrace just after a moult, it
  covered all of the mite at 740 by 300, and about half at 667 by 331.
- **A second finger can't press a button.** While one finger led the mite, a tap on Plant pin did
  nothing.
- **On a phone, the notice that a save failed covers the whole toolbar** until it's dismissed. After
  that, nothing showed that saves were still failing.
- **P does nothing with a Russian keyboard layout,** where that key types "з".
