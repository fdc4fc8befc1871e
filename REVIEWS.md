# Reviews

## 2027-01-08, at ed4056e

Throws are (Stand, Aim, Push, Size), and Size is 10 where it's left out.

I played the built page in Chromium with real clicks, touches and keys, in windows from 320 to 2,560
pixels wide. I tried the ticket's seven cases, drags that are called off or end off the hill, pressing
the result's buttons twice, the last gust, three tabs, full storage and odd snowmen. In some 400 random
steps, with 47 reloads, the snow always added up, the plan's shape matched a separate search, and each
reload gave the same figures. I also ran the rules alone, for 76,792 random throws of all sizes. Each
followed its foreseen path and ended within 15 seconds, and no ball stopped more than 10 cm off the
hill, into a tree or into another ball.

### Bugs, worst first

**1. Pressing Take back twice from the result takes back only once, and sets Size to 60.**

- Input: in a window of 1280 by 800, on Home Slope, throw (10, 13, 93), (61, -21, 12) and
  (91, -33, 11), and press Build it now. Click the middle of Take back, and click again without moving
  the mouse. It needn't be quick.
- Right answer: the first click undoes the building, and the second takes back throw 3. That leaves two
  balls, and the sliders at (91, -33, 11, 10). README.md says that Take back can be repeated, and the
  game did just this before it had a Size, at d7e4857.
- What it did: all three balls stay, and the sliders read (91, -33, 11, 60). The second click lands on
  the Size slider. It's the same after a puddle, such as eight throws of (100, 0, 100).
- It can cost a remembered aim. On a phone of 390 by 800, on Molehills, throw (2, 24, 74),
  (82, -12, 85), (89, -9, 37), (65, 0, 43), (92, -5, 88), (46, 15, 68) and (64, 2, 26). At the result,
  tap Take back twice, and then Roll. The panel says "Next aim remembered", but the ball sets off at
  59 cm, and throw 7 is now remembered as (64, 2, 26, 59).
- The result's other buttons go wrong too, at 1280 by 800:
  - A double click on Try again after that puddle, or on Next hill after that snowman, starts the hill
    at Size 14. It should be 10.
  - Follow the three throws above with five of (100, 0, 100), and click the panel's Take back just as
    the last gust ends. The picture is downloaded, and nothing is taken back.

**2. A snowman that's built straight after a reload has no fanfare.** This is small.

- Input: with the sound on, open the page on a saved attempt that has the three throws above, and click
  Build it now.
- Right answer: the fanfare plays, since the game isn't muted, and a click allows sound.
- What it did: no note was started. Take back twice, roll and build again, and all six are.

**3. The button on the warning that saving failed can hardly be read.** This is small too.

- Input: throw a ball while the browser's storage is full. I made `setItem` fail with a quota error.
- Right answer: "Your changes couldn't be saved on this device", with a Dismiss button that can be read.
- What it did: the warning is clear, but the button looks blank. Its word is #121416 on #34416b.

### For the owner to decide

- **Should a fistful be refused where a bigger ball isn't?** On Home Slope, throw (69, 3, 26, 57),
  (69, -13, 24, 12), (75, -31, 11, 49) and (74, -14, 23), and stand at 72. The page says "Too little
  snow here for 10 cm", yet 11 cm rolls. That follows README.md's rule that a fistful comes from one
  cell, but the help says to move or choose a smaller size. It was so before 9 of the 76,792 throws.
- **Should Try again appear where Roll was?** In the eight-throw game above, one more click on Roll's
  spot after the last gust starts the hill again, without asking. The record stays, but the portrait and
  all eight aims are gone for good. Someone who's clicking Roll through remembered aims could do that.
- **Is "larger" by whole centimeters?** After the first six Molehills throws above, the plan puts a ball
  of 8,512 units on one of 8,430. Both are 128 cm wide, so a player can't see it.
- **Is refusing the throw right when there's too little snow?** README.md already asks this. It works as
  it's written there, and a player meets it straight after the 60 cm throw of the ticket's case 6.

## 2027-01-08, a second look, at e71ff46

The code is the same as in the review above, and its findings aren't repeated here.

I played the built page in Chromium, and tried short windows, a reset of the browser's graphics, swipes
and two fingers on an emulated phone, keys with the help open or a slider in focus, damaged or blocked
storage, the browser's Back button, a tab left open, high contrast and a slowed processor. I opened 150
random saved attempts both in this game and in the one from before Size, at d7e4857, and every figure
matched. In 333 random snowmen, the things that they collected showed in the portrait, and the panel
fitted 800 pixels. I found nothing wrong in the rules.

### Bugs, worst first

**1. After the browser resets its graphics, the hill is gone, and playing on doesn't bring it back.**

- Input: on Home Slope, throw (10, 13, 93) and (61, -21, 12). Then have the browser lose and restore
  its canvases, as it does when a graphics driver restarts. I started Chromium with `--enable-gpu
  --use-angle=swiftshader --enable-unsafe-swiftshader --enable-gpu-rasterization --ignore-gpu-blocklist`,
  and sent the DevTools command `Browser.crashGpuProcess`. I haven't seen it happen unprovoked.
- Right answer: once the canvas is restored, the hill is drawn as it was, with its two tracks. A player
  aims by where the snow is.
- What it did: the sky, balls and loose things come back, but the snow, grass, tracks and fence don't.
  The ground is the page's dark blue, with solid sunbeams across it. Another throw and Start over bring
  back only a jagged patch of snow. Going to another hill and back cures it, and the attempt is kept.

**2. In a short window, a throw is refused and the reason is off the screen.**

- Input: in a window of 1366 by 600, or on a phone held sideways at 844 by 390, throw (10, 13, 93, 60)
  on Home Slope. That's the ticket's case 6.
- Right answer: "Too little snow here for 60 cm" can be read. README.md says that the page says so.
- What it did: Roll is disabled and the dots go, but only the tops of the notice's letters show, at the
  window's bottom edge. The picture stays put as the page scrolls, so on the phone the notice comes
  fully into view only after 473 pixels, when the sliders and Roll are long gone. The first screen's
  "Drag downhill, and let go to roll" and the news of each ball are in the same place.

### For the owner to decide

- **Should a swipe that scrolls the page also move a slider?** On a phone of 390 by 664, throw
  (10, 13, 93), (61, -21, 12) and (91, -33, 11) on Home Slope, and take back the last. Swipe straight up
  from the middle of the Size slider. The page scrolls, and Size goes from 10 to 35. The panel still says
  "Next aim remembered", and Roll then replaces that aim for good. Chromium's sliders do this by
  themselves, but a drag on the hill throws, so the sliders fill much of what's left to scroll by.
- **Should pressing the hill that you're on throw away its snowman?** Make those three throws, press
  Build it now, and click Home Slope, which is lit and now shows three stars. The hill starts again
  without asking. The record stays, but the portrait and the aims are gone, and U does nothing. Before
  the building, the same click is harmless.
- **Should a tab that was left open replace a newer attempt?** Open two tabs on an untouched Home Slope,
  and make those three throws in the first. The second still shows an untouched hill. Throw once there,
  and reload the first: its three throws are gone, with no warning. README.md does say that the latest
  throw wins.
- **Should high contrast be supported?** With forced colors, a goal looks the same whether it's met or
  not, so an untouched hill shows three solid stars in the builder's panel. The pips and the bar of snow
  vanish too, though their figures stay.
