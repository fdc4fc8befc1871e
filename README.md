# The Last Snowman

A warm wind is coming, and there's snow for one more snowman. Roll small balls down a bumpy
hill, and stop three of them in the builder's ring. Each grows by stripping a path that no later ball
can use, and the sunny patches melt between throws. The snowman is drawn with everything that its
three balls picked up.

It's a game on a 2D canvas, written in Stet. Stet's pages are experimental, and this one has been
tried only in Chromium. High contrast isn't supported.

    stet run --watch    # serves the page, with Node 22.15 or later
    stet test           # needs Chromium for the page tests
    stet test --scripts # also runs test/, which needs `chromium` on the PATH
    stet prove

## How to play

Press where you want to stand, drag downhill, and let go. Dots show the first part of the path. You
can also use the sliders, or the keys: A and D walk, the arrows aim and push, W and S change the size,
R rolls, U takes back and B builds.

Go through a drift for a big ball, and over thawed ground or an old track for a small one. Each of
the five hills has three stars: for a snowman, for a shape of 90% or better, and for bringing the
carrot, the scarf and the hat. The browser remembers your best on each hill, and keeps an
attempt there until it ends or you start over. Start over doesn't ask first. A snowman's portrait
isn't kept, so save its picture if you want it. A ball that you leave rolling has stopped when you
come back. If two tabs play one hill, the attempt that's kept is the one with the latest throw or
take-back.

Mounds turn a ball aside. Each shows under snow, in the sun and on bare ground, and one is labeled
until the first throw.

The first hint and each ball's news are in the sky, or under the picture if that's small. The picture
then shrinks to leave them room, so that both show without scrolling in any window of 640 by 360 or
more, and on an upright phone.

If the browser resets its graphics, the picture is drawn again as soon as they're back.

Mute silences every sound at once, in every tab. A sound that it cut off doesn't come back.

## Size

Size is how wide the ball is when it sets off, from a fistful of 10 cm up to 60. W adds 2 cm and S
takes 2 off. A drag leaves it alone, and W and S count during one, even if it's called off. The ball at
the thrower's feet is drawn at that size, and the dots show that ball's path.

- Any size costs one throw, and sets off from the same spot at the same speed.
- A fistful is 4 units, from the nearest cell within a meter that has that many. A bigger ball is
  scraped together from the snow within a meter, nearest first, and leaves a bare patch. It takes the
  fewest units that make its width: 32 for 20 cm, 256 for 40 cm and 864 for 60 cm.
- Size is part of a throw's aim, so it stays after a throw, and is remembered, taken back, traced and
  kept with the rest. Start over and Try again put it back to 10. Throws that were saved before there
  was a Size open as 10 cm.
- There may be too little snow within a meter, as there is after one 60 cm ball from the same spot.
  Then there's no throw, and trying costs none. The page says so, Roll is disabled, the ball is drawn
  faintly and there are no dots, until you move or choose a smaller size. A remembered aim is treated
  the same way, and is never changed to fit.
- The last cell that's scraped keeps whatever isn't needed. Scraping picks up no loose things.

## Taking back

Take back, or U, undoes the latest throw and the thaw that followed it, and puts the sliders at that
throw's aim. It's free, and you can repeat it back to the untouched hill. It works at once, even while
a ball rolls or the gust blows, and it calls off a drag. The result offers it too. After Build it now,
it undoes only the building, and after the wind it takes back the last throw.

- After any mix of throws, take-backs and reloads, the hill is exactly as if only the remaining throws
  had been made, and is drawn that way.
- Taking back never lowers a record. A throw that's taken back while balls still roll earns nothing.
- A violet trace shows the throw that you last took back: its ball's whole path, an outline where it
  lay when the throw ended, and a tag with its width and "in" or "out". It changes nothing in play. It
  goes when you throw, build, start over, leave the hill or reload. A throw that's taken back while
  balls still roll leaves none.
- The attempt remembers the latest aim thrown as throw 1, as throw 2 and so on. When the balls stop,
  or you come back to the hill, the sliders go to the next throw's, if it has one. So you can mend one
  throw, and press Roll for each of the others. Under Roll there's a pip for each throw that's left,
  the next one first, and it's a gold diamond if its aim is remembered.
- Remembered aims are kept with an unfinished attempt, even if every throw was taken back. Start over
  and Try again forget them, and so does leaving or reloading an attempt that has ended.
- The builder's panel shows which of the carrot, scarf and hat each ball carries.
- Between throws, each width tag is clear of the other tags and of the dots that mark the balls'
  spots. One that had to move, or could be taken for another ball's, has a line to its own.
- You can press Build it now during the last gust. Take back then undoes only the building, and the
  hill waits with no throws left, for you to build or take back again. If you leave or reload, the
  wind has come, as it has whenever you leave with no throws left.
- Undoing a building leaves the sliders alone, and doesn't bring back a trace.
- Start over works on an untouched hill that has remembered aims, so that they can be forgotten.
- The sky's color eases back over a few seconds, as it does after Start over, and a sound that has
  begun plays out.

## Stray presses

Your aims and your snowman change only when you press something that's meant to change them.

- No control moves, or takes another's spot, as the result comes or goes. Take back stays where it is,
  Roll stays beside it and is disabled, and the result's own buttons take the place of the pips.
- Build it now scrolls the portrait into view. The wind doesn't, since you may be about to press
  something. So on a short phone, you may have to scroll to the result's buttons.
- The result gives the keyboard's focus to Next hill, or else to Try again, so Enter presses that.
- Pressing the hill that you're on does nothing, in play or at the result.
- A double click that closes the help doesn't reach what was behind it.
- A swipe that scrolls the page leaves the sliders as they were. One may move as the finger lands, and
  goes back when the scrolling begins. A tap or a sideways drag sets it.

## What the brief left open

- "The same spot" is a fixed ring, 3.4 m across. A ball is within reach if the spot where it rests
  on the ground is in the ring.
- Between throws, a dot marks that spot for each ball that comes within 1.7 m of the ring, and the
  ring's edge shows through whatever stands in front of it. The dot is green for in and gray for out.
  If it would lie across the edge, it's moved just clear, to the ball's side.
- The best proportions are widths of 4 : 3 : 2. Shape is a whole percentage, down to 0. Add up how
  far the body and the head are from their ideal widths: each hundredth of the base's width, or part
  of one, costs a point. The builder compares trios before that rounding, and takes the nearer even if
  that costs a star. An exact tie goes to the trio with more stars, then to the taller, and then to the
  earlier base, body and head.
- Sizes are suitable if each ball is at least 20 cm wide, and the shape is at least 50%.
- The wind comes after five to eight throws. The builder then builds if there's a trio, and you can
  ask sooner.
- Balls knock each other about, but never merge, break or melt.
- A ball that's still moving after 30 seconds counts where it then lies.
- "Bare ground adds nothing" is about snow. A ball still picks up what lies there.
- The builder moves the hat, scarf and carrot, two twigs and five lumps of coal to where they belong.
  Everything else stays in the ball that picked it up.

## The rules that it keeps

The rules in the table are proved, for any hill and any throws. In them, a cell is a 10 cm square of
ground, and the plan is the snowman that the builder would make from the balls as they lie.

The proofs don't rule out a crash, and they leave these to the tests:

- **The page.** That the controls pass on what you chose, that what's shown and drawn matches the
  game, and that the right attempt or result is saved at the right time.
- **The hills.** How deep the snow first lies, where the sun falls and how strongly, where loose things
  lie, and the ring's size.
- **Movement.** How an aim becomes a place and a speed, and how balls roll, slow, bounce and stop.
- **Distances.** Measuring them, and finding all the cells under a ball, or within a meter of its start.

| What's proved | What else is only tested |
|-|-|
| Snow is in whole units. Those on the ground, in balls and melted always add up to what fell. | |
| You can throw just when a throw is left, no other is under way, and there's enough snow within a meter. For a fistful, enough means 4 units in one cell. | That the five hills always have a fistful to hand, if only fistfuls are thrown. |
| A throw makes one new ball, which sets off as aimed, at just the chosen width. Making it moves no other ball. | |
| A new ball has the fewest units that make its width, all from within a meter. A fistful comes from the nearest cell that has one, and a bigger ball empties nearer cells first. | |
| At any size, the path that's worked out for the dots is the start of the one that the ball takes. There's a path just when the throw can be made. | How far ahead it goes. |
| A throw lasts until every ball has stopped, or its time is up. | That balls stop before then. Nothing checks that the limit is 30 seconds. |
| Every moving ball, thrown or knocked, strips the cells that it passes over, and gains exactly what they lose. Bare ground adds nothing, and a stripped path stays bare. | |
| A ball's width follows from the snow in it, and no ball loses snow. | |
| Snow melts only between throws. After every throw but the last, each cell loses just what the sun there calls for, and a cell with no sun loses nothing. | |
| A moving ball picks up each loose thing that it touches, and keeps it. Nothing appears or vanishes. | How near counts as touching. |
| A wider ball is never on a narrower one. Widths are whole centimeters, so of two that are equally wide, the one with more snow may be on top. | |
| Shape is scored as described above. Only exactly 4 : 3 : 2 scores 100%, and widths that are nearer to it never score less. | |
| A snowman is three different balls, in the ring and of suitable sizes. If there's any such trio, the builder takes the one that's nearest to 4 : 3 : 2. It settles ties as described above, so a tie never costs a star. | |
| Between throws and at the end, the plan is up to date. No throw changes a finished attempt. | When the attempt ends. That nothing is built while a ball rolls is checked on every call. |
| Taking back a throw, however far it has got, puts back the snow, balls, loose things, throws left and plan exactly as they were. You can play on, or take back more. After Build it now, only the building is undone. | That Build it now is told apart from the wind, and that a reload gives the same hill. |
| A throw replaces only its own remembered aim, and taking back forgets none. Keeping or forgetting one hill's attempt leaves the other hills alone. | |
| A throw that's taken back leaves a trace just if it had ended. The trace has its ball as it then lay, and whether it was in the ring. There's no trace during a throw, at the end, or on a hill that's just been opened. | The trace's path. |
| With three balls of 20 cm or more in the ring, the builder doesn't ask for three, and says that they don't suit just when it has no plan. | The widths that it suggests. |
| The portrait is given exactly what the three balls picked up. Each thing is somewhere that its kind belongs, or in the ball that brought it. No two that the builder moves share a spot. | That the builder does move the hat and the rest. |
| A snowman gets one star, another for a shape of 90% or better, and another for the carrot, scarf and hat. | |
| The saved picture is drawn as of a moment after the building should be over. | That the snowman is whole by then. |
| A hill keeps the better of its record and a new result, by stars and then by shape. The other hills' records are left alone. | |

These are only tested, too:

- That three stars can be won on every hill.
- That a snowman is on record as soon as no throw can change it, and that an unfinished attempt comes
  back after a reload or a visit to another hill.
- The page: dragging and its interruptions, the keys, the figures in the panel, and pixels of the
  tracks, the thaw, the dots and each thing on the snowman.
- Size on the page: the slider and its keys, that a drag leaves it alone, the ball at the thrower's
  feet, the notice of too little snow, and that it's remembered, traced and kept.
- That known throws at 10 cm give the figures that they did before there was a Size, and that saves
  from then still open.
- Stray presses: that no control takes another's spot as the result comes or goes, in four windows,
  that double clicks and swipes do no harm, and that the other buttons leave an attempt alone.
- That the hill and the news are in view, and the news covers only sky, in 46 windows. That's with the
  test machine's fonts, and much wider ones could need another line.
- That the picture comes back after a graphics reset. test/graphics_reset.mjs crashes Chromium's GPU
  process, and also wipes each canvas by itself.
- That the whole panel fits a desktop window 800 pixels high.
- That taking back never lowers a record, and that a throw taken back while it rolls earns nothing.
- That a hill is drawn the same after taking back. test/take_back.mjs compares three hills, pixel by
  pixel, with ones where only the remaining throws were made.
- That tags are clear of each other and of the dots, for generated throws, in windows down to 320
  pixels wide. That no tag's line runs under another tag is tested only for five crowded hills. Whether
  a trace could pass for anything else has only been judged by eye.
- That a ball's dot is wholly on its side of the ring's edge, and that both show through balls.
- That every mound has a lit side and a shaded side, before and after a thaw, and that one has a sign.
  Whether they look like mounds has only been judged by eye.
- That nothing sounds while the game is muted, and that new sounds play afterward. test/sound.mjs
  reads the samples that Chromium makes for the built page. They go to a buffer in place of the
  loudspeakers, so it doesn't cover a device's own delay, or whether the sounds are pleasant.
- That the saved picture shows the finished snowman, however soon it's saved. test/saved_picture.mjs
  compares the downloaded file with the page's portrait, pixel by pixel, apart from the caption and
  the parts that keep moving.

## The code

- site/src/rules/ has the rules and their claims, with no vars or views. Begin with snow.stet,
  builder.stet and game.stet. packing.stet says where a new ball's snow comes from, attempt.stet ties
  the builder's plan to the game and takes throws back, and hills.stet has the five hills.
- site/src/picture/ draws on the canvas.
- site/src/play.stet holds the attempt and times it, and the files beside it have the views and input.
- test/ has scripts that play the built page in Chromium, for what a page test can't reach.

The page uses Stet's look, icons, dialog and shortcuts. It has no tables, tabs or menus, so it needs
none of the other parts. The panel's carrot, scarf and hat are drawn by hand, to match the hill's.

Many tests replay known throws. A change to a hill or to the way that balls move will need new ones,
in rules/hills.tests and rules/samples.tests, and in each test that has throws of its own. An
unfinished attempt is saved as its aims, so after such a change it too will play out differently.
