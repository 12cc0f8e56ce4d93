# Reviews

## 2027-01-08, of efc204c

I drove the built page in headless Chromium by keys, mouse and touch, at widths from 320 to 1100. I
tried the name box's keys and focus, two tabs by turns, a tab with the previous version, a full
storage, a save cut short, a killed browser, a full book, and a moult with a pin in a name.

Throwaway tests of the rules found nothing. They named all 17 places at once on five seeds, played
three random games of 16 moults with pins, renames and reloads, and compared unnamed ink with the
previous version's. No real phone or other browser was tried.

### Bugs

**1. After one drag in a tab that's behind, taps no longer move the mite until the page is
reloaded.**

- Input: open the page on a touch screen (390 by 700). Open it in a second tab, plant a pin there,
  and go back to the first. Put a finger on the map, drag it down for a second or so, and lift it
  over the Tickle button. Then tap or drag anywhere on the map.
- Right answer: the tab catches up, and the mite walks to each tap and follows each drag. README.md
  says that a tab "catches up when you next play in it", and that you walk by "click, tap or drag".
  The same gestures work if there's no second tab, and so do taps if the finger lifts over the map.
- What it did: the tab caught up, but from then on taps did nothing, and a one-finger drag zoomed.
  The mite stayed at (-297, 347). Opening the field book didn't help, and nor did New gecko: its mite
  couldn't walk either. A phone has no other way to walk, and nothing says to reload.
- With a mouse, let go over a button or outside the window. The mite then follows the pointer with
  no button held, until the next click on the map. It walked from (-407, 346) to (-691, 298).

### For the owner to decide

README.md allows each of these, or doesn't rule it out. I saw them all.

- **A tab with the previous version erases every name.** I left one open, lettered and pinned Mount
  Mum in a new tab, and took a step in the old one. The name was gone, and the ink under the pin read
  RIB COUNTRY. Neither tab said anything.
- **A killed browser loses names that were "saved at once".** A name was gone after a kill 0.5, 3 or
  10 seconds later. README.md allows a minute. `stet doc PAGES.saving` has a kind of slot that
  outlasts a kill.
- **An unreadable save becomes a new gecko without a word.** With the save's last 20 characters cut
  off, the page just says Landfall. The old text is kept, but a player can't tell or get it back.
- **A book that was already open can erase a name from another tab.** Open the gazetteer in two tabs,
  and name a place Home in one. In the other, that place's Rename opens an empty box, and Enter
  removes Home.
- **The field note may never give a new name.** The ticket says "at once". Tickle, rename a place
  while the ground is cloudy, and close the book: the moult's notes outlast the name's five seconds.
- **At 320 pixels wide, the title block runs off the screen,** and cuts the end off "Swallowed".

Two other gaps that README.md names did no harm. Of 151 pins planted as the tear crossed them, one
left a terrace with steps of other heights. A full book's plates took 12 seconds to draw.
