@import "stet/look";

@palette { color: #ffb04a; gray: cool }

:root {
  --radius: 10px;
  --font-heading: "Iowan Old Style", Palatino, Georgia, serif;
  --night: #151c33;
  --slate: #222c4b;
  --raised: #34416b;
  --dim: #46537d;
  --mist: #b3c0e2;
  --gold: #ffc45e;

  /* The picture's width and height in picture/camera.stet. Any other shape would stretch it. */
  --picture-shape: 1000 / 880;
}

html, body, main { background: var(--night) }

/* The picture is as large as fits the window, beside a panel of fixed width. */
main {
  --stage-height: calc(100dvh - 2rem);
  --news-height: 0rem;
  display: grid;
  grid-template: "stage header" auto "stage panel" 1fr / minmax(0, calc(var(--stage-height) * var(--picture-shape))) 21rem;
  justify-content: center;
  gap: 0.6rem 1.1rem;
  max-width: none;
  padding: 1rem;
}

main > header { grid-area: header; display: flex; align-items: center }
h1 { margin: 0 auto 0 0; font-size: 1.65rem; white-space: nowrap }

.stage { grid-area: stage; position: sticky; top: 1rem; align-self: start; container-type: inline-size }

canvas {
  display: block;
  width: 100%;
  max-width: max(15rem, (var(--stage-height) - var(--news-height)) * var(--picture-shape));
  margin-inline: auto;
  aspect-ratio: var(--picture-shape);
  cursor: crosshair;
  touch-action: none;
  user-select: none;
  border-radius: 14px;
}

canvas.portrait { cursor: auto; touch-action: auto; animation: sunset 0.7s ease-out }
@keyframes sunset { from { opacity: 0 } }

/* The news lies in the sky. */
.news {
  /* The sun reaches 15% of the way across (picture/sky.stet), so less than this could hide it. */
  --clear-of-sun: 17%;

  /* The longest news takes three lines at this width, which comes first in a middling picture. A
     fourth line would cover the thrower, and layout.tests would fail. */
  --room-for-longest: 38rem;

  position: absolute;
  inset: 0.6rem min(var(--clear-of-sun), 50% - var(--room-for-longest) / 2) auto;
  width: fit-content;
  margin: 0 auto;
  padding: 0.45rem 1rem;
  border-radius: 12px;
  background: rgb(21 28 51 / 0.72);
  color: white;
  font-size: 0.9rem;
  line-height: 1.25;
  text-align: center;
  text-wrap: balance;
  pointer-events: none;
}

.news strong { display: block; color: var(--gold); font-size: 1.11em }

.panel { grid-area: panel; display: flex; flex-direction: column; gap: 0.5rem }

.panel section {
  display: grid;
  gap: 0.4rem;
  padding: 0.5rem 0.9rem;
  border-radius: 14px;
  background: var(--slate);
  font-variant-numeric: tabular-nums;
}

.panel h2 { display: flex; justify-content: space-between; align-items: baseline; margin: 0; font-size: 1.05rem }
.panel :is(p, dl, dd, ul, ol) { margin: 0; padding: 0 }
.panel :is(small, dt) { color: var(--mist); font-size: 0.78rem; font-weight: normal }
.panel dl { display: flex; justify-content: space-between }
.panel dl > div { display: block }
.panel dd { font-weight: 600 }

.panel .row { --gap: 0.5rem }
.panel .row button { flex: 1; white-space: nowrap }
button:not(.primary, .ghost) { background: var(--raised) }
button:not(.primary, :disabled):hover { background: var(--dim) }

/* Nothing in the panel changes its height as the result comes or goes, or other controls would move. */
.controls {
  /* Four sliders of 1.5rem, with 0.1rem between them. The verdict gets the same room. With much
     less, they'd run into Roll, and with much more, the panel wouldn't fit a window 800px high. */
  --sliders-height: 6.3rem;

  grid-template: var(--sliders-height) 1fr 1fr / minmax(0, 1fr);
}

.vacant { visibility: hidden }

.verdict { display: grid; align-content: center; gap: 0.3rem }
.verdict h2 { color: var(--gold); font: bold 1.25rem var(--font-heading) }
.verdict p { font-size: 0.9rem; line-height: 1.35 }
.choices { flex-wrap: nowrap }
.choices button { padding-inline: 0.3rem }

.sliders { display: grid; align-content: space-between }
.slider { grid-template-columns: 2.8rem 1fr 3.9rem; align-items: center }
.slider > * { grid-column: auto; grid-row: auto }
.slider span { color: var(--mist); font-size: 0.82rem; text-align: end }
.slider input { min-width: 0; accent-color: var(--gold) }

.countdown { display: flex; justify-content: space-between; align-items: center; gap: 0.5rem; text-align: end; user-select: none }
.countdown p { display: grid; align-content: center; min-height: 2lh; line-height: 1rem; white-space: nowrap }
.pips { display: flex; gap: min(5px, 1vw); min-width: 0 }
.pips span { width: 13px; height: 13px; border-radius: 50%; background: white; transition: 0.5s }
.pips .remembered { border-radius: 2px; background: var(--gold); rotate: 45deg; scale: 0.9 }
.pips .spent { background: var(--dim); scale: 0.6 }

.balls { display: grid; grid-template-columns: repeat(8, minmax(0, 1fr)); height: 5.2rem; list-style: none }

.balls li {
  display: flex;
  flex-direction: column;
  align-items: center;
  justify-content: end;
  margin: 0;
  color: var(--mist);
  font-size: 0.7rem;
  line-height: 1.25;
}

.balls b { margin-top: 2px; font-size: 0.82rem }
.balls i { aspect-ratio: 1; border-radius: 50%; background: var(--dim) }
.balls .usable { color: white }
.balls .usable i { background: radial-gradient(circle at 35% 30%, white 30%, #a9b9e2) }
.balls .carried { display: flex; flex: none; max-width: 96%; height: 1.1rem }
.balls .carried svg { width: 1rem; min-width: 0; height: 100%; fill: none }
.balls .unthrown { justify-content: center; padding-bottom: 1.1rem }
.balls .unthrown i { width: 22px; border: 1.5px dashed var(--dim); background: none }

#remembered { color: var(--gold) }
#plan { color: var(--gold); font-size: 0.85rem }
#wish { text-wrap: balance; min-height: 2lh; font-size: 0.85rem; line-height: 1.35 }

.goals { color: var(--mist); font-size: 0.85rem; list-style: none }
.goals li { margin: 0 }
.goals span { color: var(--dim) }
.goals .earned, .goals .earned span { color: var(--gold) }

.share-ground { --share: #dbe5fb }
.share-balls { --share: #58b9e8 }
.share-melted { --share: #ffa05c }
.bar { display: flex; height: 9px; overflow: hidden; border-radius: 5px }
.bar span { background: var(--share) }
.ledger dt::before { content: "● " / ""; color: var(--share) }

.hills { display: grid }
.hills button { height: auto; min-height: 1.7rem; padding: 0 0.9rem }
.hills button[aria-pressed="true"] { background: var(--raised); color: white }
.hills b { margin-right: auto; font-weight: 500 }
.hills span { color: var(--mist); letter-spacing: 2px }
.hills em { color: var(--gold); font-style: normal }

.help { width: 38rem; background: var(--slate) }
.help dl { display: grid; grid-template-columns: repeat(auto-fit, minmax(9rem, 1fr)); gap: 0 1.5rem }
.help dl > div { border: none }
.help kbd { color: var(--gold); font-size: 0.9rem }
.help h2 { outline: none; font: bold 1.4rem var(--font-heading) }
.shield { position: fixed; z-index: 1; width: 4rem; height: 4rem; translate: -50% -50% }

@media (pointer: coarse) {
  /* This puts 0.4rem between the sliders, so that a finger is less likely to catch the wrong one. */
  .controls { --sliders-height: 7.2rem }
  .hills button { min-height: 2.6rem }
}

@media (max-width: 620px), (max-aspect-ratio: 1) {
  main {
    --stage-height: calc(100svh - 4.5rem);
    grid-template: "header" "stage" "panel" / minmax(0, 46rem);
    padding: 0.5rem;
  }

  .stage { position: relative; top: 0 }
}

/* A small picture has too little sky to hold the news, so it leaves room below for the longest.
   That's four lines, or five in the smallest type. */
@media (max-width: 1050px), (max-height: 620px) {
  main { --news-height: 5.1rem }

  .news {
    position: static;
    min-height: var(--news-height);
    padding: 0.3rem 0 0;
    background: none;
    font-size: clamp(0.75rem, 3.7cqw, 0.9rem);
  }
}
