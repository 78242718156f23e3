# Reviews

## 2027-01-08, at 88fa23c

I rode the built page in Chromium by keys, mouse and touch, in windows from 280 by 320 to 1920 by
1080. That took in a flawless Gala, an Evening of 36 laps, and an erratic ride in each show, whose
humps and wobble matched a separate model of the rules at every frame. I also tried two fingers at
once, double presses, odd addresses and stage names, blocked storage, the Back button in mid-ride,
saving a poster, and closing one and getting it back. I swept all 9,999 rings for their bends and
their finishes, and for how far the gauge alone gets a rider. No rule of the ride itself broke.

### Bugs

**1. On a phone, a double tap on the poster's "Change show" starts a ride and loses the poster.**
- Input: a touch screen of 375 by 667, at `?ring=412`. Tap "Ride!", and wait for the poster. Tap the
  right of "Change show", at (324, 567), twice, 120 ms apart. It's the same at 390 by 664 at
  (339, 565), at 360 by 800 at (309, 685), and at 360 by 640 at (309, 533). In that last window
  it's over a quarter of the button.
- Right answer: the first screen, with "See poster" on it. README.md says that "Change show" returns
  there, and that the poster can be brought back until you ride again. The player never asked to
  ride. Where the second tap falls on "Ride!" or "Ride again" instead, it's rightly ignored.
- What it did: the gauge said "Ready…" and a new ride began. After pausing and choosing
  "Change show", there's no "See poster", so the unsaved poster is gone. The record is kept.

**2. On an upright phone, a tall tower's headline is printed over the rest of the billing.**
- Input: a window of 390 by 844, at `?ring=412`. Ride Evening to the 19th acrobat, at 608 humps.
  It starts there in each upright window that I tried from 344 to 412 wide, and at the 11th acrobat
  in 320 by 568 and 280 by 653. The typeface was DejaVu Serif, the last that the page names, and
  another may move those numbers.
- Right answer: three pieces of billing that can each be read, as they can under a shorter tower.
  SPEC.md makes the billing the reward for a rising tower.
- What it did: "Infinity Outnumbered 10 to 1!!!" takes three lines. The first covers the middle of
  "Enter Ivan's mother (another one)!", and the last runs through "The printer has run out of
  adjectives, and fled". It was still so at 36 acrobats.

### For the owner to decide

These are as README.md or the ticket describes them, so I haven't counted them as bugs.

- **The bicycle stops gaining,** though the ticket asks for a gain after every lap. In ring 412 the
  34th and 35th laps both take 6.4 seconds. This is the open question at the top of README.md.
- **Obeying the gauge ends in a fall.** The first screen says to keep the diamond on the gold. An
  Evening rider who obeys it ten times a second first clunks on lap 18 in some rings, and by lap 25
  in most. That rider has fallen by lap 28 in most rings, and by lap 70 in all but 15. Even at sixty
  times a second, 853 of 1,000 rings ended in a fall. Should the gauge look further ahead?
- **A flawless Gala's poster can still have a red hump.** At `?ring=3&show=gala`, ride the line
  until the count is 319, and let go. The poster says "320 of pure silk", and has a red hump with a
  + just past the finish, where the front wheel stops. In 3,204 rings, that hump is red for a rider
  who lets go on the line of the last one. The ticket makes only the humps beyond it gold. Should
  it be gold too?
