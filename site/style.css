@import "stet/look";

@palette { color: #5ff0d0; gray: cool }

:root {
  --font-heading: "Iowan Old Style", "Palatino Linotype", Palatino, Georgia, serif;
  --radius: 0.7rem;
  --abyss: #030a16;
  --glass: rgb(5 18 35 / 0.86);
  --hairline: rgb(150 215 255 / 0.16);
  --lure: #78ffe1;
  --shrimp: #ffab91;
  --mist: #b0c9da;
}

body { background: var(--abyss) }
h1, h2 { font-weight: 500 }
button:not(.primary, .danger, .ghost, [role="tab"]) { background: var(--hairline) }
button:not(.primary, .danger, [role="tab"]):hover { background: rgb(150 215 255 / 0.26) }

/* The stage. --unit is one sea unit, and the pearl's place follows src/rules/sea.stet. */

.stage {
  position: relative;
  container-type: size;
  overflow: hidden;
  --unit: min(100cqw / 1600, 100cqh / 900);
  --pearl-x: calc(50cqw - var(--outward) * 540 * var(--unit));
  --pearl-y: calc(50cqh - 50 * var(--unit));
}

.right-eye { --outward: 1 }
.left-eye { --outward: -1 }
.stage > canvas { position: absolute; width: 100%; height: 100% }

.caption, .news { color: var(--mist); text-align: center; text-wrap: balance }

:is(.caption, .news) strong {
  display: block;
  margin-bottom: 0.2em;
  color: var(--shrimp);
  font: italic 1.25em/1.2 var(--font-heading);
}

/* The first screen. Its sea and the shrimp's words are placed by the two layouts below. */

.home { position: relative; display: grid; height: 100dvh }
.home hgroup { position: absolute; z-index: 1; top: 6vh; left: 5vw }
.home h1 { font-size: clamp(2rem, 4.6vw, 5rem); line-height: 1.1 }
.home hgroup p { margin-top: 0.6rem; color: var(--mist); font-size: 1.1rem }

.home h1 em {
  padding-right: 0.1em;
  background: linear-gradient(90deg, var(--lure) 35%, rgb(120 255 225 / 0.22));
  background-clip: text;
  color: transparent;
}

.home > footer {
  position: absolute;
  inset: auto 0 0.6rem;
  color: var(--mist);
  font-size: 0.8rem;
  text-align: center;
}

.eyes {
  position: absolute;
  inset: auto 1rem 2.4rem;
  display: flex;
  justify-content: center;
  gap: 1rem;
}

.eye-card {
  display: grid;
  flex: 0 1 32rem;
  grid-template-columns: auto 1fr;
  align-items: center;
  gap: 0.3rem 1rem;
  padding: 0.9rem 1rem;
  border: 1px solid var(--hairline);
  border-radius: var(--radius);
  background: var(--glass);
}

.eye-card > * { margin: 0 }
.eye-card h2 { font: 1.35rem/1.1 var(--font-heading) }
.eye-card p { color: var(--mist) }
.eye-card .row { --gap: 0.4rem; margin-top: 0.3rem }

/* A fit's line runs under the picture too, so that it needn't wrap. The cards stay level above it. */
.eye-card .fit { grid-column: 1 / -1; justify-content: space-between }
.eye-card .fit p { margin: 0; color: var(--lure) }
.eyes:has(.fit) .eye-card { align-content: start }

.thumbnail { grid-area: 1 / 1 / 4; width: 5.5rem; height: 5.5rem; fill: var(--shrimp) }
.thumbnail path { fill-opacity: 0.14; stroke: var(--shrimp); stroke-width: 2.5 }

.uncharted {
  display: grid;
  place-items: center;
  border: 2px dashed var(--hairline);
  border-radius: 50%;
  color: var(--mist);
  font: italic 2rem var(--font-heading);
}

/* The cards are at their tallest here, and with a fit's line they'd cover the shrimp's words. */
@media (760px < width <= 820px) and (height > 600px) {
  .home:has(.fit) { min-height: 43rem }
}

/* In a small or upright window, the cards go below the sea, and the page scrolls. */
@media (height <= 600px), (width <= 760px), (orientation: portrait) {
  .home { height: auto; gap: 1rem; padding-bottom: 1rem }
  .home hgroup { top: 1rem; right: 5vw }
  .home hgroup p { margin-top: 0.2rem; font-size: 0.85rem }
  .home > footer, .eyes { position: static; padding-inline: 1rem }
  .eyes { flex-wrap: wrap }
  .eye-card { flex: 1 1 20rem }
  .thumbnail { width: 3.6rem; height: 3.6rem }
}

/* A dive, a seat check and the tricks. These rules hold in any window, and the two layouts that
   follow say where things go. */

/* It's out of the page's flow, so no notice can bring a scroll bar, which would resize the sea. */
.screen { position: fixed; inset: 0 0 auto; display: grid; height: 100dvh; outline: none }
.running { touch-action: pinch-zoom; user-select: none }

.bar { display: flex; align-items: center; pointer-events: none }
.bar > * { pointer-events: auto }
.bar h1 { color: var(--mist); letter-spacing: 0 }
.left-eye .bar { flex-direction: row-reverse }

.briefing {
  display: grid;
  grid-template-columns: repeat(3, minmax(0, 19rem));
  justify-content: center;
  padding: 0;
  list-style: none;
}

.briefing li {
  margin: 0;
  border: 1px solid var(--hairline);
  border-radius: var(--radius);
  background: var(--glass);
  color: var(--mist);
}

.briefing strong { display: block; color: white }
.briefing strong::before { content: counter(list-item); margin-right: 0.5em; color: var(--lure) }

.pearl { position: absolute; left: var(--pearl-x); top: var(--pearl-y); translate: -50% -50% }

.pearl svg {
  display: block;
  width: calc(22 * var(--unit));
  height: calc(22 * var(--unit));
  color: var(--abyss);
  stroke-width: 3.5;
}

.tally {
  position: absolute;
  left: var(--pearl-x);
  top: calc(var(--pearl-y) - 104 * var(--unit));
  display: flex;
  gap: calc(6 * var(--unit));
  translate: -50%;
}

.tally i { padding: calc(4 * var(--unit)); border-radius: 50%; background: var(--hairline) }
.tally .lit { background: var(--lure) }

.choices { display: flex; flex-wrap: wrap; justify-content: center; gap: 0.4rem }

.news { margin: 0; color: white }
.news strong { color: var(--lure) }

.tricks { display: grid; margin: 0; padding: 0 }

/* The words vary in length, and the button below them shouldn't jump. */
.tricks .caption p { min-height: 4.6em }

.playbill {
  position: absolute;
  z-index: 1;
  left: 50%;
  width: max-content;
  border-radius: var(--radius);
  background: var(--glass);
  translate: -50%;
}

/* The wide layout. Words and controls lie over the sea, and keep to the shrimp's side, out of the
   lure's way. */

@media (orientation: landscape) {
  .turn-hint { display: none }

  .home .stage {
    @media (height <= 600px), (width <= 760px) { height: max(78dvh, 19rem) }
  }

  .caption, .news {
    position: absolute;
    left: var(--pearl-x);
    width: max(420 * var(--unit), 12.5rem);
    translate: -50%;
    font-size: clamp(0.75rem, 19 * var(--unit), 1.15rem);
    line-height: 1.4;
  }

  /* Words go just under the shrimp, since the player mustn't look anywhere else. Its news goes just
     above it, and leaves a trick's own words where they are. */
  .caption { top: calc(var(--pearl-y) + 66 * var(--unit)) }
  .news { bottom: calc(100cqh - var(--pearl-y) + 90 * var(--unit)) }
  .choices { margin-top: 0.8em }

  .bar {
    position: absolute;
    inset: 0.7rem 1rem auto;
    gap: 0.5rem;
    h1 { margin: 0 0.5rem; font-size: 1.15rem }
    .badge { margin-inline: 0.2rem 1.1rem }
    .left-eye & .badge { margin-inline: 1.1rem 0.2rem }

    @media (height <= 600px), (width <= 760px) {
      inset: 0.2rem 0.3rem auto;
      flex-wrap: wrap;
      gap: 0.2rem;
      h1 { font-size: 1rem }
    }
  }

  .briefing {
    position: absolute;
    inset: auto 1rem calc(100cqh - var(--pearl-y) + 125 * var(--unit));
    gap: 0.8rem;
    li { padding: 1em 1.2em }
    strong { margin-bottom: 0.3em; font: 1.35em var(--font-heading) }

    @media (height <= 600px), (width <= 760px) {
      bottom: calc(100cqh - var(--pearl-y) + 75 * var(--unit));
      gap: 0.4rem;
      li { padding: 0.5em 0.8em; font-size: 0.75rem; line-height: 1.3 }
    }

    /* There's little room above the shrimp, so it hangs from the bar. */
    @media (height <= 400px) {
      inset: 2.4rem 0.3rem auto;
      margin: 0;
      li { padding: 0.3em 0.6em; line-height: 1.2 }
      strong { margin-bottom: 0.1em; font-size: 1.15em }
    }
  }

  .playbill { bottom: min(1rem, 1.5vh); max-width: 96vw; padding: 0 1.2rem }

  /* A trick's buttons have to stay above the playbill. */
  @media (height <= 400px) {
    .tricks .caption { line-height: 1.2 }
    .tricks .choices { margin-top: 0.3em }
  }
}

/* The upright layout, which a square window has too. The sea is 56.25vw tall, and has a band above
   it and below it. All the words and controls go in those, one after another. At their shortest, in
   a window of 550 by 550, they're 120px. */

@media (orientation: portrait) {
  .home .stage { height: max(66dvh, 30rem) }

  .home .caption {
    position: absolute;
    left: 50%;
    top: calc(50cqh + 490 * var(--unit));
    width: 90cqw;
    translate: -50%;
    font-size: 0.95rem;
    line-height: 1.4;
  }

  .turn-hint {
    position: absolute;
    inset: auto 0 0;
    color: var(--lure);
    text-align: center;
    pointer-events: none;
  }

  .screen .turn-hint {
    bottom: 3.4rem;
    margin: 0;
    font-size: 0.85rem;

    /* Bands of under 15rem have no room for it. */
    @media (height < calc(56.25vw + 30rem)) { display: none }
  }

  /* The briefing and the news may dip 150 units into the sea, where no light ever rests. */
  .screen .stage {
    --band: calc(50dvh - 28.125vw);
    display: grid;
    grid-template: auto 1fr minmax(0, calc(750 * var(--unit))) min-content / minmax(0, 1fr);
  }

  .screen :is(.bar, .briefing, .news, .caption) { position: relative }
  .briefing, .news { grid-row: 2; align-self: end }

  .screen :is(.news, .caption) {
    padding-inline: 0.5rem;
    font-size: clamp(0.8rem, var(--band) / 14, 0.95rem);
    line-height: 1.3;
  }

  .screen .caption { grid-row: 4; min-height: var(--band); padding-top: 0.4em }
  .screen .caption p { margin: 0 }
  .choices { margin-top: 0.4em }

  .bar {
    flex-wrap: wrap;
    gap: 0 0.2rem;
    padding: 0.2rem 0.5rem 0;
    h1 { flex: 1 1 0; margin: 0 0.2rem; font-size: 1rem; line-height: 1.1 }
    .left-eye & h1 { text-align: right }
    .badge { margin-inline: 0.4rem; font-size: 0.75rem }

    /* The badge takes a line of its own. */
    @media (width < 36rem) {
      &:has(.badge)::after { content: ""; order: 1; width: 100% }
      .badge { order: 2 }
    }
  }

  .briefing {
    gap: 0.3rem;
    margin: 0;
    padding-inline: 0.3rem;
    li { padding: 0.4em 0.6em; font-size: 0.75rem; line-height: 1.2 }
    strong { margin-bottom: 0.1em; font: 1.2em/1.1 var(--font-heading) }

    /* Bands of 16rem have room for its steps in a column. */
    @media (height >= calc(56.25vw + 32rem)) { grid-template-columns: minmax(0, 30rem) }
  }

  .tricks .caption {
    padding-bottom: 3rem;

    /* With bands of under 10.75rem, a trick's buttons go beside its words. */
    @media (height < calc(56.25vw + 21.5rem)) and (width > 23.5rem) {
      display: flex;
      align-items: center;
      justify-content: center;
      gap: 0.5rem;
      p { flex: 0 1 24rem; min-height: 0 }
      .choices { flex: none; margin: 0 }
    }
  }

  .playbill { bottom: 0.2rem; max-width: 98vw; gap: 0; padding: 0 0.3rem }

  .playbill button {
    flex: auto;
    height: 2.75rem;
    margin: 0;
    padding: 0 0.5rem;
    font-size: 0.8rem;
    line-height: 1.15;
    white-space: normal;
  }

  /* The warning of a failed save goes under the bar, since the foot of the window is taken. */
  .tricks-toasts {
    --toasts-inset: 2.7rem 0.3rem auto auto;
    .toast { padding-block: 0.3rem; font-size: 0.8rem; line-height: 1.2 }

    /* That's lower if the badge has a line of its own. */
    @media (width < 36rem) { --toasts-inset: 4.2rem 0.3rem auto auto }
  }
}
