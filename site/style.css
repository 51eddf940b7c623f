@import "stet/look";

@palette { color: #191a38 }

:root {
  --ink: #191a38;
  --paper: #fbf8ef;
  --red: #d42521;
  --parrot: #12c9a0;
  --pineapple: #ff4d9a;
  --font-sans: "Helvetica Neue", Helvetica, Arial, sans-serif;
  --font-heading: var(--font-sans);
}

/* A browser's minimum font size enlarges the letters but not the em. It does enlarge the line, so a
   line of the tiniest type measures it, for the boxes that have to grow. */
@property --least-type { syntax: "<length>"; inherits: true; initial-value: 0px }

body { background: var(--ink) }

.window {
  --least-type: 1lh;
  container: window / inline-size;
  display: grid;
  min-height: 100dvh;
  overflow: clip; /* A panel overhangs the edge as it's stamped on the card, and mustn't bring a scrollbar. */
  font-size: 1px;
  line-height: 1;
}

/* Whatever has data-longest keeps room for those words, by a hidden copy that's under its own. So
   when its words change, nothing else moves under the pointer. */
[data-longest] { display: grid }
[data-longest]::before { content: attr(data-longest); visibility: hidden }
[data-longest]::before, [data-longest] > * { grid-area: 1 / 1 }

/* On a small screen the card is one column, with the panels under the street. */
.safety-card { padding: .6em; background: var(--paper); color: var(--ink); font-size: 13px; line-height: 1.15 }

.safety-card > header {
  display: flex;
  flex-wrap: wrap;
  gap: .7em 1em;
  align-items: center;
  justify-content: space-between;
  margin-bottom: .6em;
  padding: .7em 1.2em;
  border-radius: .7em;
  background: var(--red);
  color: white;

  h1 { color: inherit; font-size: 2.6em; font-weight: 800; line-height: 1; letter-spacing: -.02em; text-transform: uppercase }
  p { margin: .1em 0 0; color: inherit; font-size: .95em }
}

.stamp { flex: 1 1 0; min-width: max(15em, 11 * var(--least-type)); max-width: max(23em, 19 * var(--least-type)); margin-inline: auto; font-size: 1.1em; font-weight: 700; text-align: center; text-wrap: balance }
.stamp::before { min-height: 3.4em }
.stamp::before, .stamp > span { display: grid; align-items: center; padding: .3em .6em; border: .15em dashed; border-radius: .5em }
.stamped > span { padding: 0 .3em; border: .33em double; background: var(--paper); box-shadow: 0 0 0 .17em var(--paper); color: #22338f; font-size: 1.2em; font-weight: 800; line-height: 1.05; rotate: -2deg; animation: stamp .55s cubic-bezier(.2, 1.3, .4, 1) }

.controls { display: flex; flex: 1 1 33em; flex-wrap: wrap; gap: .4em }

.controls button {
  flex: 1;
  flex-direction: column;
  gap: .25em;
  height: max(3.7em, 2.7em + var(--least-type));
  min-height: 0;
  padding: 0 max(.2em, var(--least-type) / 3);
  border: 0;
  border-radius: .5em;
  background: #a91613;
  color: white;
  font-size: 1em;
  font-weight: 700;
  line-height: 1;
  white-space: nowrap;

  svg { width: 1.4em; height: 1.4em }
  &:hover { background: var(--ink) }
  &:active { scale: none } /* The look would shrink it under the finger. */
  &:focus-visible { outline: .2em solid white }
  &[aria-pressed="true"] { background: white; color: var(--red) }
}

/* The key is beside the icon, where there's room for it even in large type. */
.keyed { display: flex; gap: .4em; align-items: center; height: 1.4em }
.keyed kbd { min-width: 0; padding: .15em .25em; border: 0; border-radius: .25em; background: white; box-shadow: none; color: var(--ink); font: inherit }

@media (width < 900px) {
  .keyed kbd { display: none }
}

.spread { display: grid; grid-template-columns: repeat(auto-fill, minmax(max(11em, 11 * var(--least-type)), 1fr)); gap: .6em }
.spread > ol { display: contents; list-style: none }

.stage { grid-column: 1 / -1; overflow: hidden; border-radius: .7em; background: var(--ink) }
#street { display: block; width: min(100%, 150dvh); margin: auto; aspect-ratio: 5 / 3; cursor: crosshair; touch-action: none }
.notice { place-items: center; min-height: 3.2em; margin: 0; padding: 0 1em; color: white; font-size: 1.15em; font-weight: 700; text-align: center }
.notice::before { padding: .3em 0 }
.notice.unkept { background: #ffc933; color: var(--ink) }

/* A panel is a room, which gives it its size and is all that shows while it's blank. Once it's
   filled, a print lies over that. Its numeral is on top of either. */
.panel {
  container-type: inline-size;
  position: relative;
  display: grid;
  margin: 0;
  overflow-anchor: none; /* The browser would scroll to follow one as it lands. */

  &:not(.blank) { border-radius: .7em; animation: stamp .55s cubic-bezier(.2, 1.3, .4, 1) }
}

.room {
  display: grid;
  grid-area: 1 / 1;
  grid-template: auto 1fr / 100%;
  border: .15em dashed #b9b6a8;
  border-radius: .7em;
  color: #5d5c66;

  /* It always fits a picture with either the hint or the caption, so nothing moves as it's filled. */
  > [data-longest] { grid-area: 1 / 1 / -1; margin-top: 75% }
  .print + & { visibility: hidden }
}

.placeholder {
  display: grid;
  grid-area: 1 / 1;
  place-content: center;
  justify-items: center;
  gap: .6em;
  width: 100%;
  aspect-ratio: 4 / 3;
  color: #75736a;
  font-size: .8em;
  letter-spacing: .08em;
  text-transform: uppercase;

  svg { width: 3.4em; height: 3.4em; margin-top: 2em; color: #cfccbd }
}

.print {
  position: relative;
  display: grid;
  grid-area: 1 / 1;
  contain: size;
  grid-template: auto 1fr / 100%;
  gap: 0;
  height: auto;
  padding: 0;
  color: inherit;
  font: inherit;
  white-space: normal;
  cursor: zoom-in;
  overflow: hidden;
  border: .15em solid var(--ink);
  border-radius: .7em;
  background: white;

  canvas { width: 100%; aspect-ratio: 4 / 3; animation: flash .7s ease-out }
  &:hover { box-shadow: 0 0 0 .25em var(--red) }
}

/* The words under the picture, and the room that's kept for them. */
.hint, .for-hint, .caption, .for-caption { display: grid; align-items: center; min-height: 3em; padding: .3em .45em; text-align: center; text-wrap: balance }
.hint { grid-area: 2 / 1 }
.caption, .for-caption { font-size: .94em; font-weight: 700 }

/* The two labels scale with the panel, so they stay on the patches that diagram.stet keeps clear. */
.numeral {
  position: absolute;
  top: .37em;
  left: .37em;
  display: grid;
  place-content: center;
  width: 1.7em;
  height: 1.7em;
  border-radius: 50%;
  background: var(--ink);
  color: white;
  font-size: 8.5cqw;
  pointer-events: none;

  .blank & { background: #dedbcd; color: #5d5c66 }
}

.revision { position: absolute; top: .5em; right: .6em; width: 4em; padding: .15em 0; border-radius: 1em; background: white; color: #4c6372; font-size: 5.9cqw; font-weight: 700; text-align: center; white-space: nowrap }

/* A revision label that would outgrow its patch goes under the caption, where the room allows for it. */
@property --is-label-large { syntax: "<integer>"; inherits: false; initial-value: 0 }
.print, .room { --is-label-large: sign(var(--least-type) - 5.9cqw) }

@container style(--is-label-large: 1) {
  .revision { position: static; width: auto; padding: 0 0 .4em }
  .for-caption { margin-bottom: calc(1lh + .4 * 5.9cqw) }
}

@keyframes flash {
  from { opacity: 0 }
}

@keyframes stamp {
  from { scale: 1.35; rotate: -5deg; opacity: 0; box-shadow: 0 0 0 1em #ffc933 }
}

.gauge {
  display: grid;
  grid-column: 1 / -1;
  grid-template-columns: 1fr 1fr;
  align-content: center;
  gap: .7em .4em;
  padding: .7em;
  border-radius: .7em;
  background: var(--ink);
  color: white;
  text-align: center;

  p { margin: 0 }
}

.tempo { display: grid; align-content: start }
.tempo b { font-size: 2.7em; line-height: 1; font-variant-numeric: tabular-nums }
.tempo small { margin-bottom: .5em; color: inherit; font-size: .9em }
.tempo span { color: white; font-size: .95em }
.tempo-parrot { color: var(--parrot) }
.tempo-pineapple { color: var(--pineapple) }
.accord { display: flex; grid-column: 1 / -1; justify-content: space-between; height: .9em; overflow: hidden; border-radius: 1em; background: #3b3a6b }
.accord-parrot { background: var(--parrot) }
.accord-pineapple { background: var(--pineapple) }
.agreed { grid-column: 1 / -1; font-weight: 700 }
.clock { display: flex; grid-column: 1 / -1; gap: .25em; align-items: center; justify-content: center; color: #ffc933; font-size: 1.7em; font-weight: 700; font-variant-numeric: tabular-nums; line-height: 1; white-space: nowrap }
.clock svg { flex: none; width: .9em; height: .9em }

dialog.report[open] { display: grid; gap: 1.4rem; align-items: center; width: min(62rem, 94vw); max-width: none; padding: 1.2rem; background: var(--paper); color: var(--ink); font-size: 15px; line-height: 1.3 }
.report canvas { width: 100%; border-radius: .6rem; outline: 2px solid var(--ink) }

.account {
  display: grid;
  gap: .9rem;

  > * { margin: 0 }
  h2 { font-size: 1.6rem; font-weight: 800; line-height: 1.1 }
  ul { display: grid; gap: .6rem; padding: 0 }
  li { display: grid; margin: 0; padding-left: .7rem; border-left: .4rem solid #8494b8 }
  b::first-letter { text-transform: uppercase }
  .by-parrot { border-color: var(--parrot) }
  .by-pineapple { border-color: var(--pineapple) }
  button { height: auto; white-space: normal }
  .reference { color: var(--red); font-size: .8rem; font-weight: 700; letter-spacing: .06em; text-transform: uppercase }
}

@media (min-width: 700px) {
  dialog.report[open] { grid-template-columns: 3fr 2fr; row-gap: 0 }
}

/* With room, the whole card scales to fit the window, and the panels run round the street. */
@media (min-width: 900px) and (min-height: 560px) {
  /* The window's lh is the least size of type. The card needs 88 of those and takes 98.5% of the
     window's width, so the window needs 90. In a narrower one the panels stay under the street. */
  @container window (min-width: 90lh) {
    .safety-card {
      /* Large type keeps it that wide, even if it's then taller than the window. */
      --card-width: max(min(98.5cqw, 146dvh), 88 * var(--least-type));
      width: var(--card-width);
      margin: auto;
      padding: .8em;
      border-radius: 1.3em;
      font-size: calc(var(--card-width) / 100);
    }

    /* A row has room for a picture and four lines. The street stays at the top of its three. */
    .spread {
      --growth: max(0px, 5 * var(--least-type) - 3.55em);
      grid-template: repeat(4, minmax(calc(14.55em + var(--growth)), auto)) / repeat(7, minmax(0, 1fr));
    }

    .stage { display: grid; grid-area: 1 / 2 / 4 / 7; grid-template: minmax(0, 1fr) auto / 100%; padding-bottom: calc(3 * var(--growth)) }
    .controls { flex-grow: 0 }
    .notice { min-height: 0 }
    .gauge { grid-area: 4 / 4; row-gap: .45em }
    .panel:nth-child(2) { grid-area: 2 / 1 }
    .panel:nth-child(3) { grid-area: 3 / 1 }
    .panel:nth-child(10) { grid-area: 3 / 7 }
    .panel:nth-child(11) { grid-area: 2 / 7 }
    .panel:nth-child(12) { grid-area: 1 / 7 }
  }
}

@media (prefers-reduced-motion: reduce) {
  .panel:not(.blank), .print canvas, .stamped > span { animation: none }
}
