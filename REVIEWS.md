# Reviews

## 2027-01-08, at 88fa23c

I rode the built page in Chromium by keys, mouse and touch, in windows from 280 by 320 to 1920 by
1080. That took in a flawless Gala, an Evening of 36 laps, and an erratic ride in each show, whose
humps and wobble matched a separate model of the rules at every frame. I also tried two fingers at
once, double presses, odd addresses and stage names, blocked storage, the Back button in mid-ride,
saving a poster, and closing one and getting it back. I swept all 9,999 rings for their bends and
their finishes, and for how far the gauge alone gets a rider. No rule of the ride itself broke.

### Bugs

**1. On a phone, a double tap on the poster's "Change show" starts a ride and loses the poster.**
- Input: a touch screen of 375 by 667, at `?ring=412`. Tap "Ride!", and wait for the poster. Tap the
  right of "Change show", at (324, 567), twice, 120 ms apart. It's the same at 390 by 664 at
  (339, 565), at 360 by 800 at (309, 685), and at 360 by 640 at (309, 533). In that last window
  it's over a quarter of the button.
- Right answer: the first screen, with "See poster" on it. README.md says that "Change show" returns
  there, and that the poster can be brought back until you ride again. The player never asked to
  ride. Where the second tap falls on "Ride!" or "Ride again" instead, it's rightly ignored.
- What it did: the gauge said "Ready…" and a new ride began. After pausing and choosing
  "Change show", there's no "See poster", so the unsaved poster is gone. The record is kept.

**2. On an upright phone, a tall tower's headline is printed over the rest of the billing.**
- Input: a window of 390 by 844, at `?ring=412`. Ride Evening to the 19th acrobat, at 608 humps.
  It starts there in each upright window that I tried from 344 to 412 wide, and at the 11th acrobat
  in 320 by 568 and 280 by 653. The typeface was DejaVu Serif, the last that the page names, and
  another may move those numbers.
- Right answer: three pieces of billing that can each be read, as they can under a shorter tower.
  SPEC.md makes the billing the reward for a rising tower.
- What it did: "Infinity Outnumbered 10 to 1!!!" takes three lines. The first covers the middle of
  "Enter Ivan's mother (another one)!", and the last runs through "The printer has run out of
  adjectives, and fled". It was still so at 36 acrobats.

### For the owner to decide

These are as README.md or the ticket describes them, so I haven't counted them as bugs.

- **The bicycle stops gaining,** though the ticket asks for a gain after every lap. In ring 412 the
  34th and 35th laps both take 6.4 seconds. This is the open question at the top of README.md.
- **Obeying the gauge ends in a fall.** The first screen says to keep the diamond on the gold. An
  Evening rider who obeys it ten times a second first clunks on lap 18 in some rings, and by lap 25
  in most. That rider has fallen by lap 28 in most rings, and by lap 70 in all but 15. Even at sixty
  times a second, 853 of 1,000 rings ended in a fall. Should the gauge look further ahead?
- **A flawless Gala's poster can still have a red hump.** At `?ring=3&show=gala`, ride the line
  until the count is 319, and let go. The poster says "320 of pure silk", and has a red hump with a
  + just past the finish, where the front wheel stops. In 3,204 rings, that hump is red for a rider
  who lets go on the line of the last one. The ticket makes only the humps beyond it gold. Should
  it be gold too?

## 2027-01-08, at 72b044a

This second review looked where the first didn't, again in Chromium with emulated touch. I measured
the band's output, kept steering as the poster opened, and reset the browser's graphics. I tried
high contrast and dark mode, windows under 320 high, small windows under up to ten acrobats, other
keyboard layouts, damaged records, a name typed in another tab, and copying the link over plain
HTTP. A hands-off ride in each show fell at the same hump at 10, 30 and 240 frames a second, and
memory stayed near 4 MB from the 10th lap to the 27th. No rule of the ride itself broke. The code
hasn't changed, so the two bugs above are still open.

### Bugs

**3. On an upright phone, a late tap on "In" throws the poster away and changes the ring.**
- Input: a touch screen of 390 by 664, at `?ring=412`. Tap "Ride!", and then tap the upper part of
  "In", at (50, 566), four times a second. Keep on through the tumble, which takes 1.8 seconds. One
  tap just as the poster opens does it too, as it does at (50, 570) in 375 by 667, and at (50, 531)
  in 360 by 640.
- Right answer: the poster stays. SPEC.md ends the ride with it, and the player was steering, and
  never asked for another ride.
- What it did: the tap pressed "Try a new ring", which opens over up to 30% of "In". The poster
  showed for a third of a second, and a ride began in ring 9205, with no way back to the poster.
  Lower down, at (50, 611), the same tapping pressed "Save poster", and began five downloads.

**4. After the browser's graphics are reset, "Save poster" saves an empty picture, and says it
worked.**
- Input: Chromium with its canvases on the GPU, for which I used `--use-angle=swiftshader
  --enable-unsafe-swiftshader --ignore-gpu-blocklist --enable-gpu-rasterization`. At `?ring=412`,
  ride to the poster. Send the DevTools command `Browser.crashGpuProcess`, wait five seconds, and
  press "Save poster". That stands in for a driver's reset, or a phone that takes back a hidden
  tab's graphics. I didn't see one happen by itself.
- Right answer: the poster, on the screen and in the file, since the browser had restored all three
  canvases. Failing that, a notice that it wasn't saved.
- What it did: the poster vanished and stayed away. The notice said "Hot off the press.", and every
  pixel of the 1200 by 1680 file was transparent. "Change show" and then "See poster" drew it again.

**5. In high contrast, the wobble bar always looks empty, and the gauge has no gold.**
- Input: emulate `forced-colors: active`, light or dark, as Windows' contrast themes set it. At
  `?ring=412`, in 1000 by 620, ride hands off to 14 humps.
- Right answer: a bar that's 51% full, as it is in ordinary colors, and a band to keep the diamond
  on. README.md says that a full bar is a fall, and the first screen says to keep to the gold.
- What it did: the bar was an empty outline, just as at the start. The diamond floated on a blank
  ground, with no track and no gold. The words of advice and both pictures still showed.

**6. On a touch screen, a first ride that's started by holding "In" is silent, and then plays all
that it missed in one blast.**
- Input: a touch screen of 390 by 664, freshly loaded at `?ring=412`. Touch nothing else, hold "In"
  for four seconds, and let go. I read the level with an analyser on the band's output.
- Right answer: each sound at its own hump, or not at all where the browser doesn't yet allow sound.
  The same hold after a tap on "Ride!", or by the ← key, peaks at 0.31 of full scale, and a whole
  hands-off ride at 0.35.
- What it did: nothing sounded until the finger lifted. Then six clunks and the opening notes
  sounded together, and peaked at 1.76, which is past full scale. A hold of three seconds gave 1.2,
  and one of five gave 2.4. One of two seconds gave only 0.4.

### For the owner to decide

- **A window under 320 high cuts off the gauge.** README.md's layout tests stop at that height, but
  a small phone on its side can have less under its address bar. At 740 by 280, the wobble bar and
  most of the diamond are below the screen. At 568 by 260, the gauge's whole track is. The poster
  fits in both. Should the ride fit too, without scrolling?
- **P doesn't pause on a Russian or Greek keyboard.** It goes by its letter, where A and D go by
  their places, and those layouts have no P. The Pause button is still there. Should P go by its
  place when the key has no Latin letter?
