@import "stet/look";

@palette { color: #23508f; gray: warm }

:root {
  --font-size: 14px;
  --least-stage: 180px; /* The sheet is then 308 px wide. */
  --font-heading: "Iowan Old Style", "Palatino Linotype", Palatino, Georgia, serif;
  --desk: light-dark(#ebe5d9, #131211);
  --paper: light-dark(#fffcf4, #22201d);
  --rule: light-dark(#dcd3c0, #3d3933);
  --ink: light-dark(#1b2033, #f1eadb);
  --spine: light-dark(#2f8cf0, #2f86e8);
  --nib: light-dark(#d6456b, #ee5d83);
  --point: light-dark(#0d8a6a, #3fcfa6);
  --hairline: light-dark(#ffb52e, #d9901a);
}

/* The frame */

.studio {
  display: grid;
  grid-template: auto 1fr / minmax(0, 1fr) 330px;
  min-height: 100dvh;
}

.top {
  grid-column: 1 / -1;
  display: flex;
  align-items: center;
  gap: 4px;
  padding: 8px 16px;
  border-bottom: 1px solid var(--border);
}

.top h1 { margin: 0 auto 0 0; font-size: 1.35rem; font-weight: 600; white-space: nowrap; overflow: hidden; text-overflow: ellipsis }
.top button { flex: none }
.top h1 svg { margin-right: 10px; color: var(--primary-text); vertical-align: -4px }
.top h1 span { font-weight: 400; font-style: italic; color: var(--muted-foreground) }

.studio > main { display: flex; flex-direction: column; background: var(--desk) }

/* The settings scroll by themselves, so only the sheet's column can make the page scroll. */
.studio > aside { contain: size; overflow-y: auto; border-left: 1px solid var(--border) }

.unreadable { display: flex; flex-wrap: wrap; align-items: center; gap: 6px 10px; margin: 10px 16px 0 }
.unreadable p { flex: 1 1 20rem; margin: 0 }

/* The sheet */

.toolbar { display: flex; flex-wrap: wrap; justify-content: space-between; gap: 8px; padding: 10px 16px }
.toolbar .segmented { background: color-mix(in srgb, var(--foreground) 8%, transparent) }
.tools, .views { display: flex; align-items: center; gap: 6px }
.finger-switch { margin-left: 6px; white-space: nowrap }

/* The switch appears as a stroke begins, so it mustn't add a row, which would move the sheet under
   the stylus. Where there's no room beside the tools, it floats below them. */
@media (width >= 86em) { .toolbar { flex-wrap: nowrap } }

@media (width < 86em) {
  .toolbar { position: relative }

  .finger-switch {
    position: absolute;
    top: calc(100% + 6px);
    z-index: 2;
    padding: 4px 8px;
    border-radius: 8px;
    background: var(--desk);
  }
}

.stage {
  position: relative;
  flex: 1;
  min-height: var(--least-stage);
  margin: 0 16px;
  overflow: hidden;
  border-radius: 10px;
  background: var(--paper);
  box-shadow: 0 1px 3px rgb(0 0 0 / 0.12);
}

#sheet {
  position: absolute;
  inset: 0;
  width: 100%;
  height: 100%;
  touch-action: none;
  user-select: none;
}

#sheet:focus-visible { outline-offset: -2px; border-radius: 10px }
#sheet:focus:not(:focus-visible) { outline: none }
#sheet path { vector-effect: non-scaling-stroke; stroke-linecap: round; stroke-linejoin: round }
.sheet { fill: none; stroke: var(--rule); opacity: 0.5; vector-effect: non-scaling-stroke }
.rule-label, .invitation { font: italic 15px var(--font-heading); fill: var(--muted-foreground); opacity: 0.75 }
.invitation { font-size: 44px; text-anchor: middle }
.letter-band { fill: var(--rule); opacity: 0.16 }
.rule { stroke: var(--rule); stroke-dasharray: 2 5 }
.rule.baseline { stroke-dasharray: none }
.ink { fill: var(--ink) }
#sheet .wet-ink { fill: var(--ink); stroke: var(--ink); vector-effect: none }
#sheet .hairline { fill: none; stroke: var(--hairline); stroke-width: 22; opacity: 0.45; vector-effect: none }

.layer-sweep .ink, .layer-points .ink { fill-opacity: 0.1; stroke: var(--ink); stroke-width: 1.2 }
.footprints { fill: var(--ink); fill-opacity: 0.06; stroke: var(--ink); stroke-opacity: 0.35; stroke-width: 0.7 }
.track { stroke: var(--point); stroke-width: 1.4 }
.levers { stroke: var(--point); stroke-width: 0.8; opacity: 0.6 }
.control-points { stroke: var(--point); stroke-width: 5 }
.end-points { stroke: var(--ink); stroke-width: 7 }

.unwritten { opacity: 0.07 }
.moving-nib { fill: var(--nib); stroke: var(--nib); stroke-width: 3 }

.spine { fill: none; stroke: var(--spine); stroke-width: 1.5 }
.knot { fill: white; stroke: var(--spine); stroke-width: 1.5 }
.knot.selected { fill: var(--spine); stroke: white }
.nib-mark { stroke: var(--nib); stroke-width: 1.5; opacity: 0.85 }
.nib-arm { stroke: var(--nib); stroke-width: 2 }
.handle { fill: var(--nib); stroke: var(--paper); stroke-width: 1.5 }
.handle-sign { fill: none; stroke: white; stroke-width: 1.2 }

.handle-label {
  font-size: 12px;
  font-weight: 700;
  text-anchor: middle;
  fill: light-dark(#b52b50, #ff8aa8);
  stroke: var(--paper);
  stroke-width: 4;
  stroke-linejoin: round;
  paint-order: stroke;
}

/* Its height is fixed, so that a longer hint doesn't move the sheet under the pointer. */
.hint {
  display: grid;
  place-items: center;
  height: 2.6em;
  margin: 0;
  padding: 0 16px;
  line-height: 1.2;
  text-align: center;
  color: var(--muted-foreground);
}

/* The samples */

.sample-controls { display: flex; align-items: center; min-width: 0 }

.sample-controls input {
  width: 11rem;
  font: italic 1.25rem var(--font-heading);
  text-align: center;
  background: none;
  box-shadow: none;
}

.sample-controls input:not(:hover, :focus) { border-color: transparent }

.sample-label { flex: 1 1 9rem; display: flex; align-items: center; gap: 8px; min-width: 0; max-width: 24rem; font-weight: 400 }
.sample-label input { flex: 1; width: 0; min-width: 0 }

.shelf { display: flex; flex: none; justify-content: safe center; gap: 10px; padding: 3px 16px 12px; overflow-x: auto }

.card-button {
  flex: none;
  display: grid;
  grid-template: 50px auto / minmax(0, 1fr) auto;
  align-items: baseline;
  gap: 3px 6px;
  width: 142px;
  padding: 8px 10px 5px;
  border-radius: 8px;
  background: var(--paper);
  text-align: left;
}

.card-button[aria-current="true"] { box-shadow: 0 0 0 2px var(--primary-text) }
.card-button > svg { grid-column: 1 / -1; align-self: stretch; width: 100%; height: 100% }
.card-title { grid-row: 2; overflow: hidden; text-overflow: ellipsis; white-space: nowrap }
.card-count { grid-row: 2; color: var(--muted-foreground) }

.card-button.new {
  display: flex;
  align-items: center;
  justify-content: center;
  border: 1px dashed var(--muted-foreground);
  background: none;
  color: var(--muted-foreground);
}

.card-button.new > svg { align-self: center; width: 1.1em; height: 1.1em }

/* The panels */

aside > section { display: grid; gap: 9px; padding: 13px 18px; border-bottom: 1px solid var(--border) }
aside > section:last-child { border-bottom: 0 }
aside h2 { margin: 0; font: 600 1.15rem var(--font-heading) }
aside header, .spread { display: flex; align-items: center; justify-content: space-between; gap: 2px }
aside header h2 { margin-right: auto; white-space: nowrap }
aside header button { height: 28px; min-height: 0 }
aside header button.icon { width: 28px }
aside header .segmented > button { height: 24px }
aside p { margin: 0 }
aside small { font-size: 0.86rem; color: var(--muted-foreground) }
aside .segmented { display: flex }
aside .segmented > button { flex: 1 }

.tally { display: flex; align-items: baseline; gap: 8px; color: var(--muted-foreground) }
.tally strong { font: 600 2.6rem / 1 var(--font-heading); color: var(--foreground) }
.tally, .figures { font-variant-numeric: lining-nums tabular-nums }

.figures { display: grid; grid-template-columns: 1fr 1fr; margin: 0 }
.figures dt { font-size: 0.86rem; color: var(--muted-foreground) }
.figures dd { margin: 0; font-weight: 600 }

.slider { display: grid; grid-template-columns: 74px minmax(0, 1fr) 52px; align-items: center; gap: 8px; font-weight: 400 }
.slider > * { grid-column: auto }
.slider input { width: 100%; min-width: 0; height: 24px; min-height: 0 }
.slider .number { text-align: right; white-space: nowrap }

.previews { display: grid; grid-template-columns: 1fr 1fr; gap: 8px }
.previews figure { margin: 0; min-width: 0 }
.previews figcaption { margin-top: 2px; font-size: 0.8rem; text-align: center; color: var(--muted-foreground) }

.previews figure > div {
  display: flex;
  height: 96px;
  padding: 4px;
  overflow: auto;
  border: 1px solid var(--border);
  border-radius: 8px;
  background: white;
}

.previews canvas { flex: none; margin: auto; max-width: none; image-rendering: pixelated }
#magnified { width: 100%; height: 100%; object-fit: contain }

.verdict { display: flex; align-items: center; gap: 8px; min-height: 30px; font-size: 0.93rem }
.verdict p { flex: 1 }
.verdict::before { content: ""; flex: none; width: 10px; height: 10px; border-radius: 5px; background: var(--point) }
.verdict.has-hairlines::before { background: var(--hairline) }

/* The set */

/* It hangs from the top, so that a longer message doesn't move what's above it. */
.set-list[open] {
  display: flex;
  flex-direction: column;
  gap: 8px;
  width: 44rem;
  max-width: calc(100vw - 2rem);
  max-height: 92dvh;
  margin-top: 4dvh;
}

.set-list > * { flex: none; margin: 0 }
.set-list p, .set-list h2 { margin: 0 }
.set-list > header { display: flex; align-items: center; gap: 2px }
.set-list > header button { margin: 0 }
.set-list > header h2 { margin-right: auto }

/* Its height is fixed, so that a tick doesn't move the rows. */
.set-preview { display: flex; height: 104px; overflow: auto; border: 1px solid var(--border); border-radius: 8px; background: white }
.set-preview svg { flex: none; max-width: none; margin: auto; fill: black }
.set-baseline { fill: #c9d8ee }

.set-list > .set-rows { max-height: max(14rem, 92dvh - 28rem); --edge: 0px; padding-right: 4px }
.set-rows table { width: 100%; min-width: 0; table-layout: fixed }
.set-rows th:not(:first-child) { width: 6rem }
.set-name { display: grid; grid-template-columns: auto minmax(0, 1fr); align-items: center; justify-items: start }
.set-name button { display: block; max-width: 100%; overflow: hidden; text-overflow: ellipsis; white-space: nowrap }
.set-name label { padding: 6px 10px 6px 3px }
.set-name .badge { grid-column: 2 }
.set-rows .has-hairlines::before { content: ""; display: inline-block; width: 8px; height: 8px; margin-right: 6px; border-radius: 4px; background: var(--hairline) }

.set-settings { display: grid; grid-template-columns: 1fr 1fr; gap: 2px 12px }
.set-settings input { width: 100%; min-width: 0 }
#set-refusal { grid-column: 1 / -1; min-height: 1.5em }

.set-jobs { display: flex; flex-wrap: wrap; align-items: center; gap: 4px 8px }
.set-status { flex: 1 1 18rem; display: flex; align-items: center; gap: 8px; min-height: 3em }
.set-status label { flex: 1; gap: 2px; font-weight: 400; font-variant-numeric: tabular-nums }
.set-status progress { width: 100% }

.set-download { display: grid; grid-template-columns: minmax(0, 1fr) auto; align-items: center; gap: 0 8px }
#set-total { font: 600 1.25rem var(--font-heading); font-variant-numeric: lining-nums tabular-nums }
#set-obstacles { grid-column: 1 / -1; min-height: 1.5em; color: var(--muted-foreground) }

.help { max-width: 32rem }
.help p { color: var(--muted-foreground) }

/* On a phone the sheet stays in view, so that it can be watched while a slider moves. */
@media (max-width: 820px) {
  .studio { display: block; --stage: max(min(70vw, 45dvh), var(--least-stage)); background: var(--desk) }
  .studio > main { display: contents }
  .studio > aside { contain: none; border-left: 0 }
  .studio > aside, .top { background: var(--background) }
  .unreadable { margin: 8px 8px 0 }
  .toolbar { padding: 8px; gap: 4px }
  .toolbar .segmented > button { padding-inline: 9px }
  .sample-controls { order: -1; width: 100% }
  .sample-controls input { flex: 1; text-align: left }
  .sample-label { order: -1; flex-basis: 100%; max-width: none; padding-left: 12px }
  .stage { position: sticky; top: 0; z-index: 1; height: var(--stage); margin: 0; border-radius: 0 }
  :is(.shelf, aside) :is(button, input) { scroll-margin-top: var(--stage) }
  .rule-label { display: none }
  .hint { height: 3.4em; font-size: 0.93rem }
}

@media (max-width: 520px) {
  .top { gap: 0; padding-inline: 8px }
  .top h1 svg { display: none }
  .top button { width: 40px; min-width: 0; padding-inline: 0 }
  .set-list[open] { width: 100vw; max-width: none; height: 100dvh; max-height: none; margin: 0; padding: 10px 12px; border-radius: 0 }
  .set-rows :is(th, td) { padding-inline: 4px }
  .set-rows th:not(:first-child) { width: 4rem }
  .set-list > .set-rows { max-height: max(14rem, 100dvh - 28rem) }
  .set-preview { height: 76px }
  .set-jobs > button { flex: 1 }
  .set-status, #set-obstacles { font-size: 0.87rem }
  .set-status { min-height: 44px }
  #set-total { font-size: 1.05rem }
}
