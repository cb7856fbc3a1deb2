@import "stet/look";

@palette { color: #86307f; gray: warm }

/* This sheet has the page's parts, then its dialogs, and last its three layouts. */

/* The page is a picture book, so it's always on paper. */
:root {
  color-scheme: light;
  --paper: #f8efdc;
  --leaflet: #fffaee;
  --rule: #e0d0ae;
  --radius: 12px;
  --secondary: light-dark(#f3e7cd, #2a221a);
  --font-heading: "Iowan Old Style", "Palatino Linotype", Palatino, Georgia, serif;
}

body { background: var(--paper) }

/* The frame. */
.game { margin: 0 auto }
.masthead {
  grid-area: masthead;
  display: flex;
  align-items: center;
  justify-content: space-between;
  gap: 0.5rem 1rem;
}
.masthead h1 {
  font-size: clamp(1.35rem, 2.3vw, 2rem);
  line-height: 1.1;
  color: var(--primary-text);
}

/* A notice takes its room from the stage, so no control moves when it comes or goes. */
.picture { grid-area: stage; display: flex; flex-direction: column; gap: 0.4rem }
.save-notice {
  margin: 0;
  padding: 0.4rem 0.7rem;
  border: 1px solid #c9861a;
  border-radius: 12px;
  background: #fff0c2;
  font-size: 0.9rem;
  line-height: 1.25;
}

/* In so short a window the stage may have no room to give, so this one lies over the title. */
@media (height < 280px) {
  .unsaved { position: absolute; inset: 0.25rem auto auto 0.25rem; z-index: 1 }
}

.stage {
  flex: 1;
  position: relative;
  overflow: hidden;
  border-radius: 18px;
  background: #bfe0ea;
}
.stage canvas { position: absolute; inset: 0; width: 100%; height: 100% }
.stage.pointing { cursor: pointer }

.panel {
  grid-area: panel;
  display: flex;
  flex-direction: column;
  gap: 0.75rem;
  min-height: 0;
  margin: -4px;
  padding: 4px;
}

/* The panel. */
.leaflet {
  padding: 0.75rem 0.9rem;
  border: 1px solid var(--rule);
  border-radius: 16px;
  background: var(--leaflet);
}
.leaflet h2 {
  display: flex;
  align-items: center;
  justify-content: space-between;
  gap: 0.5rem;
  margin: 0 0 0.5rem;
  font-size: 1.1rem;
}
.leaflet h2 small {
  font: 0.8rem var(--font-sans);
  letter-spacing: 0;
  color: var(--muted-foreground);
}

.figures {
  display: grid;
  grid-template-columns: 1.4fr 1fr 0.8fr;
  gap: 0.5rem;
  margin: 0;
  padding: 0.2rem 0.9rem;
}
.figures dt { font-size: 0.8rem; color: var(--muted-foreground) }
.figures dd { margin: 0; font: bold 1.75rem/1.15 var(--font-heading); white-space: nowrap }
.figures .weight { color: var(--primary-text) }

/* The colors of strain match the ring on the canvas. */
.is-easy { --strain: #4fc3a1 }
.is-taut { --strain: #ffb627 }
.is-splitting { --strain: #f0524c }

.bars {
  position: relative;
  display: grid;
  grid-template-columns: repeat(12, 1fr);
  gap: 3px;
  height: clamp(3.25rem, 100dvh - 38rem, 11rem);
}
.bars::after {
  content: "";
  position: absolute;
  inset: 20% 0 auto;
  border-top: 2px dashed #b81d18;
  pointer-events: none;
}
.bar {
  position: relative;
  min-width: 0;
  height: 100%;
  padding: 0;
  overflow: hidden;
  border-radius: 6px;
  background: #f0e5cc;
}
.bar i { position: absolute; inset: auto 0 0; background: var(--strain); transition: height 0.2s }
.bar span {
  position: absolute;
  inset: auto 0 2px;
  font-size: 0.7rem;
  font-weight: 600;
  text-align: center;
  color: #24160f;
}
.bar.is-cracked { background: repeating-linear-gradient(135deg, #d9d0c4 0 4px, #eee6d8 4px 8px) }
.bar[aria-pressed="true"] { outline: 2px solid #33231b; outline-offset: 0 }
.bar:focus-visible { outline: 3px solid var(--primary) }
.bar-legend {
  display: flex;
  justify-content: space-between;
  margin-top: 0.2rem;
  font-size: 0.72rem;
  color: var(--muted-foreground);
}

.closeup {
  display: flex;
  align-items: center;
  justify-content: space-between;
  gap: 0.5rem;
  min-height: 2.9rem;
  margin-top: 0.3rem;
}
.closeup small { display: block; color: var(--muted-foreground) }

.pace { display: flex; gap: 0.5rem }
.big { flex: 1; min-height: 3rem; font-size: 1.05rem; font-weight: 600 }
.big.alarming { background: #b81d18 }
.big.grandma { flex: none; font-size: 0.95rem }

/* Chores. */
.chores-left { flex: 1 }
.chores { display: grid; grid-template-columns: 1fr 1fr; gap: 0.4rem }
.chore {
  justify-content: flex-start;
  gap: 0.5rem;
  height: auto;
  min-height: 2.9rem;
  padding: 0.3rem 0.3rem 0.3rem 0.6rem;
  text-align: start;
  line-height: 1.2;
}
.chore svg { flex: none; width: 1.3rem; height: 1.3rem; color: var(--primary-text) }
.chore small {
  display: block;
  font-size: 0.72rem;
  font-weight: 400;
  color: var(--muted-foreground);
}

/* The forecast. */
.forecast {
  display: grid;
  grid-template-columns: repeat(6, minmax(0, 4.6rem));
  gap: 0.3rem;
  margin: 0;
  padding: 0;
  list-style: none;
}
.forecast li {
  container-type: inline-size;
  display: grid;
  justify-items: center;
  gap: 1px;
  margin: 0;
  padding: 0.25rem 0;
  border-radius: 10px;
  font-size: 0.75rem;
  line-height: 1.2;
  background: #e9e5da;
}
.forecast span { font-size: min(1em, 19cqi) }
.forecast small { font-size: 0.68rem; opacity: 0.8 }
.forecast svg { width: 1.3rem; height: 1.3rem }
.forecast .today { outline: 2px solid #33231b; font-weight: 600 }
.forecast .sky-morning_sun { background: linear-gradient(90deg, #ffd964, #fdf3d0 75%) }
.forecast .sky-evening_sun { background: linear-gradient(270deg, #ffd964, #fdf3d0 75%) }
.forecast .sky-morning_sun svg { translate: -0.8rem }
.forecast .sky-evening_sun svg { translate: 0.8rem }
.forecast .sky-scorcher { background: #ffae5e }
.forecast .sky-shower { background: #c9e0ee }
.forecast .sky-downpour { background: #3d5478; color: #fff }

/* Grandpa's advice, and the storyteller. Each layout gives this its size. */
.speech {
  grid-area: advice;
  margin: 0;
  border: 1px solid var(--rule);
  border-radius: 16px;
  background: var(--leaflet);
  font-family: var(--font-heading);
}
.speech strong { color: var(--primary-text) }
.speech span { font-style: italic }
.speech.alarming { border-color: #b81d18; background: #ffe9e2 }

.panel > footer { display: flex; flex-wrap: wrap; margin-top: auto }
.panel > footer .icon { margin-inline-start: auto }
.neighbors { display: flex; align-items: center; gap: 0.5rem }
.neighbors p { flex: 1; margin: 0; padding-inline-start: 0.9rem; font-size: 0.85rem; line-height: 1.2 }
.neighbors button:only-child { flex: 1 }

/* The harvest. */
.figures.pulling { grid-template-columns: repeat(3, auto); justify-content: space-between }
.figures.pulling dd { font-size: 1.45rem; line-height: 1.4 }

.rope { display: flex; flex-direction: column; min-height: 7rem }
.rope h2 { flex-wrap: wrap; gap: 0 }
.rope ol { margin: 0; padding: 0; overflow-y: auto; counter-reset: helper; list-style: none }
.rope li {
  display: grid;
  grid-template-columns: 1.6rem 1fr auto;
  margin: 0;
  padding: 0.15rem 0;
  counter-increment: helper;
  font-variant-numeric: tabular-nums;
}
.rope li::before { content: counter(helper); color: var(--muted-foreground) }
.rope li:last-child { font-weight: 600; color: var(--primary-text) }

.verdict { display: flex; align-items: center; gap: 0.9rem; outline: none }
.verdict h2 { margin: 0; font: bold 1.45rem var(--font-heading) }
.placing { font-weight: 600 }
.rosette {
  display: grid;
  flex: none;
  place-items: center;
  width: 4rem;
  height: 4rem;
  border: 5px dotted var(--leaflet);
  border-radius: 50%;
  color: #fff;
  background: #5c9a43;
}
.rosette svg { width: 2.1rem; height: 2.1rem }
.prize-thanks { background: #8a7f78 }
.prize-third { background: #c9861a }
.prize-second { background: #2f6fae }
.prize-first { background: #c8302a }
.prize-champion, .prize-legend { background: #86307f }

.next-seed { display: grid; gap: 0.4rem }
.next-seed h2 { margin: 0 }

/* The help and the almanac. */
.book { width: min(44rem, 100vw - 1.5rem); max-width: none; background: var(--leaflet) }
.book h2 { font: bold 1.5rem var(--font-heading); color: var(--primary-text); outline: none }
.lessons { display: grid; grid-template-columns: auto 1fr; gap: 0.4rem 1rem }
.lessons dt { font-weight: 700; color: var(--primary-text) }
.lessons dd { margin: 0 }
.book .shortcuts { display: block; columns: 13rem; column-gap: 2rem }
.book .shortcuts > div { break-inside: avoid }

/* Over the fence, and the show. Each grower has a quarter of the width, under their turnip. */
.lineup { width: min(60rem, 100vw - 0.75rem); max-height: calc(100dvh - 0.75rem) }
.lineup[open] { display: grid; gap: 0.75rem }
.lineup > *, .lineup hgroup > * { margin: 0 }
.lineup canvas {
  width: 100%;
  height: min(30vw, 17rem, 100dvh - 20rem);
  min-height: 5rem;
  border-radius: 12px;
}
.entries {
  display: grid;
  grid-template-columns: repeat(4, minmax(0, 1fr));
  gap: 0.5vw;
  padding: 0;
  list-style: none;
}
.entries li { margin: 0; padding: 0.4rem 0.9rem; border-radius: 10px; background: #f6ecd6; line-height: 1.3 }
.entries .mine { background: #f3dfee }
.entries h3 { margin: 0 0 0.2rem; font: bold 1.25em var(--font-heading) }
.entries dl { margin: 0 }
.entries dl div { display: flex; align-items: baseline; justify-content: space-between; white-space: nowrap }
.entries dt { font-weight: 400; color: var(--muted-foreground) }
.entries dd { margin: 0; font-weight: 600; font-variant-numeric: tabular-nums }
.entries p, .award { margin: 0.4em 0 0 }
.award { display: flex; align-items: center; gap: 0.5em }
.award .rosette { width: 3em; height: 3em; border-width: 0.25em }
.award .rosette svg { width: 1.6em; height: 1.6em }

@media (max-width: 44rem), (max-height: 34rem) {
  .lineup { padding: 0.6rem 0.4rem; font-size: 0.8rem }
  .lineup hgroup, .lineup footer { padding-inline: 0.3rem }
  .entries li { padding: 0.3rem }
  .entries h3 { font-size: 1.05em }
}

@media (max-width: 32rem) {
  .lineup canvas { height: 36vw }
  .award { flex-direction: column; gap: 0.2em; text-align: center }
}

/* In a short window the button joins the title, and the figures go in pairs. */
@media (min-width: 568px) and (max-height: 34rem) {
  .lineup[open] { grid-template-columns: 1fr auto; gap: 0.3rem; padding: 0.4rem }
  .lineup > * { grid-column: 1 / -1 }
  .lineup hgroup { grid-area: 1 / 1 }
  .lineup footer { grid-area: 1 / 2; padding: 0 }
  .lineup canvas { height: min(100dvh - 13rem, 26vw) }
  .lineup h2 { font-size: 1.1rem; line-height: 1.1 }
  .entries { font-size: min(1em, 2.12vw) }
  .entries dl { display: grid; grid-template-columns: auto auto; justify-content: space-between }
  .entries dl div { justify-content: start; gap: 0.25em }
  .entries p, .award { margin-top: 0.2em }
}

/* The layouts. Every window gets one of three, and the last line here that fits it decides which.

   desktop   Grandpa is below the picture, and the panel scrolls beside them.
   column    Everything is in one column, and the page scrolls. This suits an upright phone.
   sideways  The picture has the whole height, and all else is beside it.

   The controls have their full size, unless the line also says compact, or compact and small.

   CSS can't name a media query, so these lines name the root instead. Each @container block below
   applies when the root has its name. The `(min-width: 0)` that it needs is always true. */
:root { container: desktop / inline-size }

@media (max-width: 56rem) {
  /* What's scrolled into view has to clear a warning that's stuck to the top of the window. */
  :root { container-name: column compact; scroll-padding-top: 6rem }
}

@media (max-width: 24rem), (max-width: 56rem) and (max-height: 47rem) {
  :root { container-name: column compact small }
}

@media (min-width: 568px) and (280px <= height <= 40rem) and (min-aspect-ratio: 3/2) {
  :root { container-name: sideways compact small }
}

/* Compact controls have the chores and the day's button before the bars. */
@container compact (min-width: 0) {
  .masthead { flex-direction: column; align-items: stretch }
  .masthead hgroup {
    display: flex;
    flex-wrap: wrap;
    align-items: baseline;
    justify-content: space-between;
    column-gap: 0.5rem;
  }
  .masthead hgroup p { margin: 0; font-size: 0.8rem }
  .forecast { grid-template-columns: repeat(6, minmax(0, 1fr)); gap: 0.2rem }
  .forecast li { font-size: 0.68rem }
  .speech strong { margin-inline-end: 0.5rem }
  .panel { gap: 0.5rem }
  .figures { padding-block: 0 }
  .figures dd { font-size: 1.4rem }
  .figures, .morning, .pace { order: -1 }
  .morning { padding: 0.4rem 0.5rem 0.5rem }
  .morning h2 { margin: 0 0 0.2rem 0.4rem }
  .chores { grid-template: auto auto / 1.25fr 1fr 1fr; grid-auto-flow: column; gap: 0.3rem }
  .chores svg { display: none }
  .chores .chore { min-width: 0; padding-inline: 0.5rem 0.1rem; white-space: normal }
  .bars { height: 3.75rem }
}

/* Small controls are the compact ones, made smaller still. */
@container small (min-width: 0) {
  .masthead { gap: 0.2rem }
  .masthead h1 { font-size: 0.95rem }
  .masthead hgroup p { font-size: 0.75rem; line-height: 1.2 }
  .forecast li { gap: 0; padding: 0.1rem 0 }
  .forecast svg { width: 1rem; height: 1rem }
  .save-notice { padding: 0.15rem 0.6rem; font-size: 0.8rem }
  .summer .figures { display: flex; justify-content: space-between; padding-inline: 0.5rem }
  .summer .figures div { display: flex; align-items: baseline; gap: 0.25rem; white-space: nowrap }
  .summer .figures dt { font-size: 0.75rem }
  .summer .figures dd { font-size: 1rem }
  .big { min-height: 2.5rem }
  .morning { padding: 0.1rem 0.3rem 0.3rem }
  .morning h2, .skin h2 { margin-bottom: 0.1rem; font-size: 0.95rem }
  .chores { grid-template-columns: 1.2fr 1fr 1fr }
  .chores .chore { min-height: 2.4rem; padding: 0.2rem 0 0.2rem 0.35rem; font-size: 0.8rem }
  .chores small { font-size: 0.68rem }
}

/* The page never scrolls in this layout, so a warning is always in the window. */
@container desktop (min-width: 0) {
  .game {
    display: grid;
    grid-template:
      "masthead panel" auto
      "stage panel" minmax(0, 1fr)
      "advice panel" auto
      / minmax(0, 1fr) 23rem;
    gap: 0.75rem 1.25rem;
    height: 100dvh;
    max-width: 110rem;
    padding: 1rem 1.25rem;
  }
  .speech {
    display: flex;
    align-items: center;
    gap: 0.8rem;
    min-height: 3.6rem;
    padding: 0.3rem 1rem;
    font-size: 1.1rem;
    line-height: 1.25;
  }
  .speech strong { flex: none }
  .panel { overflow-y: auto }
}

@container column (min-width: 0) {
  .game { display: flex; flex-direction: column; gap: 0.5rem; max-width: 40rem; padding: 0.6rem }

  /* The picture gives up its room to all else that has to be seen without scrolling. --rest is the
     sum of those heights in rem, with a little to spare. Add it up again if one of them changes.

              masthead  Grandpa  figures  chores  buttons  gaps and padding  --rest
     compact    5.55      5.5     2.75     8.95      3           3.7          30
     small      4.1       5.5     1.2      7.35      2.5         2.65         23.5 */
  .picture { --rest: 30rem; height: min(88vw, 28rem, max(14rem, 100svh - var(--rest))) }

  /* Grandpa always has room for his longest line, or a button could move to where a chore was. */
  .speech {
    align-content: center;
    min-height: 5.5rem;
    padding: 0.4rem 0.7rem;
    font-size: min(0.92rem, 3.4vw);
    line-height: 1.25;
  }

  /* The ring and the bars can be scrolled out of sight, so a warning stays in the window. */
  .speech.alarming { position: sticky; inset-block: 0.25rem; z-index: 2 }

  /* The call for a helper stays within reach. The day's button would lie over the chores. */
  .game:not(.summer) .pace { position: sticky; bottom: 0.5rem; z-index: 1 }

  @container small (min-width: 0) {
    .game { gap: 0.3rem; padding: 0.375rem }
    .picture { --rest: 23.5rem }
    .speech { padding: 0.2rem 0.6rem; font-size: 0.8rem; line-height: 1.2 }
  }
}

/* Only the panel scrolls. Grandpa is below the chores, so that a longer line doesn't move them. */
@container sideways (min-width: 0) {
  .game {
    position: relative;
    display: grid;
    grid-template:
      "stage masthead" auto
      "stage panel" minmax(0, 1fr)
      "stage advice" auto
      / minmax(0, 1fr) clamp(304px, 44vw, 28rem);
    gap: 0.3rem 0.5rem;
    height: 100dvh;
    max-width: 110rem;
    padding: 0.375rem;
  }
  .speech { min-height: 3.4rem; padding: 0.2rem 0.6rem; font-size: 0.8rem; line-height: 1.2 }
  .panel { margin-block: 0; padding-block: 0; overflow-y: auto }
  .morning { order: -2 }
  .skin { padding: 0.3rem 0.6rem }
  .closeup { font-size: 0.85rem }

  /* Stet's own messages, such as that of a panic, would lie over Grandpa and the day's button. */
  #notices { inset: 0.375rem 0.375rem auto auto; width: 304px }

  /* Until the rope is tied, the day's button is lifted out of the panel, to a row of its own. */
  .summer {
    grid-template-areas: "stage masthead" "stage panel" "stage advice" "stage pace";
    grid-auto-rows: 2.5rem;
  }
  .summer .pace { position: absolute; grid-area: pace; inset: 0 }
}
