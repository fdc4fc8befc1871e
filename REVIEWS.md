# Reviews

## 2027-01-08, at ed4056e

Throws are (Stand, Aim, Push, Size), and Size is 10 where it's left out.

I played the built page in Chromium with real clicks, touches and keys, in windows from 320 to 2,560
pixels wide. I tried the ticket's seven cases, drags that are called off or end off the hill, pressing
the result's buttons twice, the last gust, three tabs, full storage and odd snowmen. In some 400 random
steps, with 47 reloads, the snow always added up, the plan's shape matched a separate search, and each
reload gave the same figures. I also ran the rules alone, for 76,792 random throws of all sizes. Each
followed its foreseen path and ended within 15 seconds, and no ball stopped more than 10 cm off the
hill, into a tree or into another ball.

### Bugs, worst first

**1. Pressing Take back twice from the result takes back only once, and sets Size to 60.**

- Input: in a window of 1280 by 800, on Home Slope, throw (10, 13, 93), (61, -21, 12) and
  (91, -33, 11), and press Build it now. Click the middle of Take back, and click again without moving
  the mouse. It needn't be quick.
- Right answer: the first click undoes the building, and the second takes back throw 3. That leaves two
  balls, and the sliders at (91, -33, 11, 10). README.md says that Take back can be repeated, and the
  game did just this before it had a Size, at d7e4857.
- What it did: all three balls stay, and the sliders read (91, -33, 11, 60). The second click lands on
  the Size slider. It's the same after a puddle, such as eight throws of (100, 0, 100).
- It can cost a remembered aim. On a phone of 390 by 800, on Molehills, throw (2, 24, 74),
  (82, -12, 85), (89, -9, 37), (65, 0, 43), (92, -5, 88), (46, 15, 68) and (64, 2, 26). At the result,
  tap Take back twice, and then Roll. The panel says "Next aim remembered", but the ball sets off at
  59 cm, and throw 7 is now remembered as (64, 2, 26, 59).
- The result's other buttons go wrong too, at 1280 by 800:
  - A double click on Try again after that puddle, or on Next hill after that snowman, starts the hill
    at Size 14. It should be 10.
  - Follow the three throws above with five of (100, 0, 100), and click the panel's Take back just as
    the last gust ends. The picture is downloaded, and nothing is taken back.

**2. A snowman that's built straight after a reload has no fanfare.** This is small.

- Input: with the sound on, open the page on a saved attempt that has the three throws above, and click
  Build it now.
- Right answer: the fanfare plays, since the game isn't muted, and a click allows sound.
- What it did: no note was started. Take back twice, roll and build again, and all six are.

**3. The button on the warning that saving failed can hardly be read.** This is small too.

- Input: throw a ball while the browser's storage is full. I made `setItem` fail with a quota error.
- Right answer: "Your changes couldn't be saved on this device", with a Dismiss button that can be read.
- What it did: the warning is clear, but the button looks blank. Its word is #121416 on #34416b.

### For the owner to decide

- **Should a fistful be refused where a bigger ball isn't?** On Home Slope, throw (69, 3, 26, 57),
  (69, -13, 24, 12), (75, -31, 11, 49) and (74, -14, 23), and stand at 72. The page says "Too little
  snow here for 10 cm", yet 11 cm rolls. That follows README.md's rule that a fistful comes from one
  cell, but the help says to move or choose a smaller size. It was so before 9 of the 76,792 throws.
- **Should Try again appear where Roll was?** In the eight-throw game above, one more click on Roll's
  spot after the last gust starts the hill again, without asking. The record stays, but the portrait and
  all eight aims are gone for good. Someone who's clicking Roll through remembered aims could do that.
- **Is "larger" by whole centimeters?** After the first six Molehills throws above, the plan puts a ball
  of 8,512 units on one of 8,430. Both are 128 cm wide, so a player can't see it.
- **Is refusing the throw right when there's too little snow?** README.md already asks this. It works as
  it's written there, and a player meets it straight after the 60 cm throw of the ticket's case 6.
