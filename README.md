# The Last Snowman

The Last Snowman is a puzzle game for the browser. A warm wind is coming, and there's snow for one
more snowman. You roll small balls down a bumpy hill, and try to stop three of them in the builder's
ring. Each grows by stripping a path that no later ball can use, and the sunny patches melt between
throws.

## Running it

The game is written in Stet, whose pages are experimental, and it draws on a 2D canvas.

    stet run --watch     # serves it at http://127.0.0.1:8080, with Node 22.15 or later
    stet test            # needs Chromium, and takes about ten minutes
    stet test --scripts  # also runs test/, which needs `chromium` on the PATH
    stet prove

## How to play

Press where you want to stand, drag downhill, and let go. Dots show the first part of the ball's
path. You can also set the sliders and press Roll, or use the keys: A and D walk, the arrows aim and
push, W and S change the size, R rolls, U takes back and B builds.

Go through a drift for a big ball, and over thawed ground or an old track for a small one.

For a first game, make these three throws on Home Slope with the sliders, and let each ball stop.

| Stand | Aim | Push | Size | The ball ends at |
|-|-|-|-|-|
| 10 | 13° right | 93% | 10 cm | 137 cm |
| 61 | 21° left | 12% | 10 cm | 109 cm |
| 91 | 33° left | 11% | 10 cm | 70 cm |

Press B. The snowman has a shape of 94%, stands 316 cm tall and earns three stars. Press Enter, and
the next hill, Molehills, opens.

## The rules

Rules marked *(proved)* hold for any hill and any throws. An *attempt* is one try at a hill, an *aim*
is all four sliders, and a *cell* is a 10 cm square of ground.

### The builder and the score

- The ring is fixed, and 3.4 m across. A ball is in it if the spot where it rests on the ground is.
- A snowman is three different balls in the ring, each at least 20 cm wide, whose shape is at least
  50%. *(proved)*
- A wider ball is never on a narrower one. Widths are whole centimeters, so of two that are equally
  wide, the one with more snow may be on top. *(proved)*
- Shape is a whole percentage, down to 0, and only widths of exactly 4 : 3 : 2 score 100%. Add up how
  far the body and the head are from their ideal widths. Each hundredth of the base's width, or part
  of one, costs a point, so nearer widths never score less. *(proved)*
- A snowman gets one star, another for a shape of 90% or better, and another for bringing the carrot,
  scarf and hat. *(proved)*
- If any trio can make a snowman, the builder takes the one that's nearest to 4 : 3 : 2 before
  rounding, even if that costs a star. An exact tie goes to the trio with more stars, then to the
  taller, and then to the earlier base, body and head. *(proved)*
- That choice is the builder's *plan*, and it's up to date between throws and at the end. *(proved)*
- With three balls of 20 cm or more in the ring, the builder doesn't ask for three, and says that they
  don't suit just when it has no plan. *(proved)*
- The builder's panel shows which of the carrot, scarf and hat each ball carries.

### Throwing

- You can throw just when a throw is left, no other is under way, and there's enough snow for the
  ball. A throw that's refused costs nothing. *(proved)*
- A throw makes one new ball, which sets off as aimed, at just the chosen width. Making it moves no
  other ball. *(proved)*
- The path that's worked out for the dots is the start of the one that the ball takes, and there's a
  path just when the throw can be made. *(proved)*
- Mounds turn a ball aside. Balls knock each other about, but never merge, break or melt.
- A throw lasts until every ball has stopped, or its time is up. *(proved)*
- That time is 30 seconds, and a ball that's still moving then counts where it lies.

### Size

- Size is how wide the ball sets off, from a fistful of 10 cm up to 60. Any size costs one throw, and
  sets off from the same spot at the same speed. The ball at the thrower's feet is drawn at that size.
- W adds 2 cm and S takes 2 off. A drag leaves Size alone, and W and S count during one, even if it's
  called off.
- Size stays after a throw, and is remembered, taken back, traced and kept with the rest of the aim.
  Start over and Try again put it back to 10.
- A new ball has the fewest units of snow that make its width, all from within a meter. A fistful is 4
  units from the nearest cell that has that many. A bigger ball is scraped together, and empties
  nearer cells first. *(proved)*
- So 20 cm takes 32 units, 40 cm takes 256 and 60 cm takes 864. Scraping leaves a bare patch and picks
  up no loose things, and the last cell keeps whatever isn't needed.
- There may be too little snow, as there is after one 60 cm ball from the same spot. The page then
  says so, Roll is disabled and the ball is drawn faintly, until you move or choose a size that
  there's snow for. A remembered aim is treated the same way, and is never changed to fit.

### Snow and loose things

- Snow is in whole units. Those on the ground, in balls and melted always add up to what fell.
  *(proved)*
- Every moving ball, thrown or knocked, strips the cells that it passes over, and gains exactly what
  they lose. Bare ground adds no snow, and a stripped path stays bare. *(proved)*
- A ball's width follows from the snow in it, and no ball loses snow. *(proved)*
- Snow melts only between throws. After every throw but the last, each cell loses just what the sun
  there calls for, and a cell with no sun loses nothing. *(proved)*
- A moving ball picks up each loose thing that it touches, even on bare ground, and keeps it. Nothing
  appears or vanishes. *(proved)*

### The result

- The wind comes after five to eight throws, depending on the hill. The builder then builds if it has
  a plan, and otherwise there's only a puddle. Build it now asks sooner, even during the last gust,
  but nothing is built while a ball rolls.
- No throw changes a finished attempt. *(proved)*
- The snowman's portrait is given exactly what its three balls picked up. Each thing is somewhere that
  its kind belongs, or in the ball that brought it, and no two that the builder moves share a spot.
  *(proved)*
- The builder moves just the hat, scarf and carrot, two twigs and five lumps of coal.
- A portrait isn't kept, so save its picture if you want it. That shows the finished snowman, however
  soon it's saved.
- The result gives the keyboard's focus to Next hill, or else to Try again, so Enter presses that.

### Taking back

- Take back is free, and you can repeat it back to the untouched hill. It works at once, even while a
  ball rolls or the gust blows, and it calls off a drag. After the wind, it takes back the last throw.
- It undoes the latest throw and its thaw, however far they've got. The snow, balls, loose things,
  throws left and plan are then exactly as they were. After Build it now, it undoes only the building.
  *(proved)*
- The sliders go to the aim of the throw that was undone. Undoing a building leaves them alone.
- If you undo a building from the last gust, the hill waits with no throws left, for you to build or
  take back again.
- After any mix of throws, take-backs and reloads, the hill is exactly as if only the remaining throws
  had been made, and is drawn that way.
- The sky's color eases back over a few seconds, as it does after Start over, and a sound that has
  begun plays out.

### The trace

- A throw that's taken back leaves a trace just if it had ended. The trace has its ball as it then
  lay, and whether it was in the ring. *(proved)*
- It's drawn in violet, as the ball's whole path, an outline where it lay, and a tag with its width
  and "in" or "out". It changes nothing in play.
- There's no trace during a throw, at the end, or on a hill that's just been opened. *(proved)*
- Starting over, leaving or reloading removes it too, and undoing a building doesn't bring it back.

### Remembered aims

- An attempt remembers the latest aim thrown as throw 1, as throw 2 and so on. A throw replaces only
  its own, and taking back forgets none. *(proved)*
- When the balls stop, or you come back to the hill, the sliders go to the next throw's aim, if it has
  one. So you can mend one throw, and press Roll for each of the others.
- Under Roll there's a pip for each throw that's left, the next one first. It's a gold diamond if its
  aim is remembered.
- Remembered aims are kept with an unfinished attempt, even if every throw was taken back. Start over
  and Try again forget them, and so does leaving or reloading an attempt that has ended.

### Hills and records

- There are five hills, and three stars can be won on each.
- A hill keeps the better of its record and a new result, by stars and then by shape. The other hills'
  records are left alone. *(proved)*
- A snowman is on record as soon as no throw can change it. Taking back never lowers a record, and a
  throw that's taken back while balls still roll earns nothing.

### Saving

- The browser keeps your records, and keeps each hill's attempt until it ends or you start over. Start
  over doesn't ask first, and it works on an untouched hill that has remembered aims.
- Keeping or forgetting one hill's attempt leaves the other hills alone. *(proved)*
- A ball that you leave rolling has stopped when you come back. If you leave or reload with no throws
  left, the wind has come.
- If two tabs play one hill, the attempt that's kept is the one with the latest throw or take-back.
- Throws that were saved without a Size open as 10 cm.

### Stray presses

- Your aims and your snowman change only when you press something that's meant to change them.
  Pressing the hill that you're on does nothing, in play or at the result.
- No control moves, or takes another's spot, as the result comes or goes. Take back stays, Roll stays
  and is disabled, and the result's own buttons replace the pips.
- Build it now scrolls the portrait into view. The wind doesn't, so on a short phone you may have to
  scroll to the result's buttons.
- A double click that closes the help doesn't reach what was behind it.
- A swipe that scrolls the page leaves the sliders as they were. One may move as the finger lands, and
  goes back when the scrolling begins. A tap or a sideways drag sets it.

### The picture, the layout and the sound

- Between throws, a dot marks the spot of each ball that comes within 1.7 m of the ring, and the ring's
  edge shows through whatever stands in front of it. The dot is green for in and gray for out. If it
  would lie across the edge, it's moved just clear, to the ball's side.
- Between throws, each ball's width tag is clear of the other tags and of those dots. One that had to
  move, or could be taken for another ball's, has a line to its own.
- Each mound has a lit side and a shaded side, and shows under snow, in the sun and on bare ground. One
  is labeled until the first throw.
- If the browser resets its graphics, the picture is drawn again as soon as they're back.
- The first hint and each ball's news are in the sky, or under a small picture, which shrinks to leave
  them room. Both show without scrolling in any window of 640 by 360 or more, and on an upright phone.
- The whole panel fits a desktop window that's 800 pixels high.
- Mute silences every sound at once, in every tab. A sound that it cut off doesn't come back, but new
  ones play after unmuting.

## What's proved and what's only tested

`stet prove` proves the marked rules, and the others are left to the tests. The proofs don't rule out
a crash, and they leave these parts to the tests too:

- **The page.** Only tests check that the controls pass on what you chose, that what's shown and drawn
  matches the game, and that the right attempt or result is saved at the right time. That includes
  when an attempt ends, telling Build it now from the wind, and the widths that the builder suggests.
- **The hills.** The proofs take as given how deep the snow first lies, where the sun falls and how
  strongly, where loose things lie, and the ring's size. It's only tested that the five hills always
  have a fistful to hand, if only fistfuls are thrown.
- **Movement.** They take as given how an aim becomes a place and a speed, and how balls roll, slow,
  bounce and stop. How far ahead the dots go, the trace's path and that balls stop in time are only
  tested.
- **Distances.** They take as given how distances are measured, how near counts as touching, and that
  all the cells under a ball, or within a meter of its start, are found.

That nothing is built while a ball rolls is checked on every call. It's proved that the saved picture
is drawn as of a moment after the building should be over, but only tested that the snowman is whole
by then. Nothing checks the 30-second limit, the sky's easing, or that a sound outlasts Take back.

Some of the tests have limits of their own:

- The news is tried in 46 windows, with the test machine's fonts. Much wider ones could need another
  line. The controls' spots are tried in four windows.
- Tags are tried with generated throws, in windows down to 320 pixels wide. That no tag's line runs
  under another tag is tried only on five crowded hills.
- The picture after taking back is compared pixel by pixel, on three hills. So is the saved picture,
  apart from its caption and the parts that keep moving.
- Sound goes to a buffer in place of the loudspeakers, so no test covers a device's own delay, or
  whether the sounds are pleasant.
- Whether mounds look like mounds, and whether a trace could pass for anything else, have only been
  judged by eye.

## Known limits

- A snowman that's built straight after a reload has no fanfare.
- Dismiss, on the warning that saving failed, can hardly be read.
- High contrast isn't supported.
- The game has been tried only in Chromium, and phones were only emulated.

## The code

- **site/src/rules/** has the rules and their claims, with no vars or views. Begin with snow.stet,
  builder.stet and game.stet, whose claims use the terms in game_spec.stet. packing.stet says where a
  new ball's snow comes from, attempt.stet ties the builder's plan to the game and takes throws back,
  and hills.stet has the five hills.
- **site/src/picture/** draws on the canvas. Begin with scene.stet for the hill, and portrait.stet for
  the result.
- **site/src/play.stet** holds the attempt, and has the moves that change it. Beside it, timing.stet
  keeps time, dragging.stet follows a drag, saving.stet uses the browser's storage, and cues.stet
  chooses the sounds. The views begin at app.stet, and stage.stet has the canvas and its frame loop.
- **site/src/page_tests/** has the tests that open the page, in a file for each subject, such as
  size.tests or taking_back.tests. They share helpers.tests. The first game above is in app.tests, and
  the other tests are beside the modules that they check.
- **test/** has scripts that play the built page in Chromium, for what a page test can't reach.

The page uses Stet's look, icons, dialog and shortcuts. It has no tables, tabs or menus, and needs
no other parts. The panel's carrot, scarf and hat are drawn by hand, to match the hill's.

Many tests replay known throws. A change to a hill or to the way that balls move will need new ones,
in rules/samples.tests and rules/hills.tests, and in each test that has throws of its own. An
unfinished attempt is saved as its aims, so after such a change it too will play out differently.
