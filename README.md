# The Last Snowman

A warm wind is coming, and there's snow for one more snowman. Roll fist-sized balls down a bumpy
hill, and stop three of them in the builder's ring. Each grows by stripping a path that no later ball
can use, and the sunny patches melt between throws. The snowman is drawn with everything that its
three balls picked up.

It's a game on a 2D canvas, written in Stet. Stet's pages are experimental, and this one has been
tried only in Chromium.

    stet run --watch    # serves the page, with Node 22.15 or later
    stet test           # needs Chromium for the page tests
    stet prove

## How to play

Press where you want to stand, drag downhill, and let go. Dots show the first part of the path. You
can also use the sliders, or the keys: A and D walk, the arrows aim and push, R rolls and B builds.

Go through a drift for a big ball, and over thawed ground or an old track for a small one. Each of
the five hills has three stars: for a snowman, for a shape of 90% or better, and for bringing the
carrot, the scarf and the hat. The browser remembers your best on each hill, but not an attempt
that's under way. You can save a picture of any snowman that you build.

## What the brief left open

- "The same spot" is a fixed ring, 3.4 m across. A ball is within reach if its middle is in the ring.
- The best proportions are widths of 4 : 3 : 2. Shape is a whole percentage, and a tie goes to the
  taller trio.
- Sizes are suitable if each ball is at least 20 cm wide, and the shape is at least 50%.
- The wind comes after five to eight throws. The builder then builds if there's a trio, and you can
  ask sooner.
- Balls knock each other about, but never merge, break or melt.
- The builder moves the hat, scarf and carrot, two twigs and five lumps of coal to where they belong.
  Everything else stays in the ball that picked it up.

## The rules that it keeps

These are proved:

- Snow is in whole units, and those on the ground, in balls and melted always add up to what fell.
  Even a new ball's fistful comes off the ground.
- A rolling ball gains exactly what the ground loses, and a bare cell adds nothing. No cell ever gets
  deeper, so a stripped path stays bare.
- A ball's width follows from the snow in it, and no ball loses snow.
- Snow melts only between throws.
- A larger ball is never on a smaller one.
- The snowman is three different balls, all within reach and of suitable sizes. If there's any such
  trio, the builder finds one, and no other has a better shape. Only exactly 4 : 3 : 2 scores 100%.
  The scores below that are only tested.
- The snowman's list of trimmings is exactly what its three balls picked up. Picking things up and
  drawing them are only tested.
- Adding a result to the records never takes a star from a hill. Saving them is only tested.

The proofs are about calls that return, and don't rule out a panic.

These are only tested:

- How balls roll, slow, bounce and stop, which cells they pass over, and that only sunny ground melts.
- That three stars can be won on every hill.
- The page: dragging and its interruptions, the keys, the figures in the panel, and pixels of the
  tracks, the thaw, the dots and each thing on the snowman.

The sounds run in the tests, but nothing checks how they sound.

## The code

- site/src/rules/ has the rules and their claims, with no vars or views. Begin with snow.stet,
  builder.stet and game.stet. hills.stet has the five hills.
- site/src/picture/ draws on the canvas.
- site/src/play.stet has the state of an attempt, and the files beside it have the views and input.

The page uses Stet's look, icons, dialog and shortcuts. It has no tables, tabs or menus, so it needs
none of the other parts.

Many tests replay known throws. A change to a hill or to the way that balls move will need new ones,
in rules/hills.tests and playing.tests.
