@import "stet/look";

@palette { color: #e0218a }

:root {
  --font-heading: "Iowan Old Style", "Palatino Linotype", Palatino, Georgia, serif;
  --radius: 10px;
  --night: #170f2e;
  --panel: #221740;
  --line: #ffffff1f;
  --cream: #fdf1dc;
  --dim: #bcaed6;
  --marigold: #ffc145;
}

canvas { display: block; width: 100% }

.app {
  --background: var(--night);
  --foreground: var(--cream);
  --muted-foreground: var(--dim);
  --card: var(--panel);
  --popover: #2c1f52;
  --accent: #3d2d6b;
  --secondary: #3d2d6b;
  --muted: #2c1f52;
  --border: var(--line);
  min-height: 100dvh;
  color: var(--cream);
  background: linear-gradient(#1d1248, #4a1a63 130px, #7b2559 215px, var(--night) 480px);
}

.masthead { display: flex; align-items: center; gap: 8px; padding: 10px 20px 4px }
.masthead h1 { margin: 0 auto 0 0; font-size: 1.75rem; font-style: italic; white-space: nowrap }
.masthead small { margin-left: 14px; color: var(--dim); font: 0.9rem var(--font-sans); letter-spacing: 0 }

#sky { height: 165px; cursor: pointer }

main { max-width: 1720px; margin: 0 auto; padding: 4px 16px 16px }

.workshop {
  display: grid;
  grid-template:
    "toolbox bench opened" auto
    "toolbox bench report" 1fr
    / 236px minmax(0, 1fr) clamp(300px, 29vw, 480px);
  gap: 12px;
  height: clamp(570px, 100dvh - 228px, 860px);
}

.panel { padding: 12px 14px; border: 1px solid var(--line); border-radius: 14px; background: var(--panel) }
.panel > header { display: flex; align-items: center; gap: 6px; margin-block: -5px }
.panel h2, .panel legend { margin: 0 auto 0 0; padding: 0; font: 600 1.1rem var(--font-heading) }
.panel h2 small { margin-left: 6px; color: var(--dim); font: 0.8rem var(--font-sans) }

.toolbox { grid-area: toolbox; display: flex; flex-direction: column; gap: 12px; overflow-y: auto }
.toolbox fieldset { display: block; min-width: 0; margin: 0; padding: 0; border: 0 }
.choices { display: grid; grid-template-columns: repeat(3, 1fr); gap: 5px; margin-top: 6px }
.choices svg { width: 36px; height: 28px; fill: currentColor }

.choices button {
  display: grid;
  justify-items: center;
  gap: 2px;
  padding: 7px 0 3px;
  border-radius: 8px;
  background: #ffffff0d;
  font-size: 0.75rem;
}

.choices button:hover { background: var(--accent) }
.choices button[aria-pressed=true] { background: var(--marigold); color: var(--night) }

.choices.chisels { grid-template-columns: repeat(4, minmax(0, 1fr)); gap: 5px 3px }
.chisels button { font-size: 0.7rem }
.chisels button.words { grid-area: 1 / 4 / span 2; align-content: center }
.chisels button.words svg { fill: none }

.words-box { display: grid; gap: 6px; margin-top: 8px }
.words-box textarea { width: 100%; height: 4.9em; min-height: 0; padding-block: 5px; font-size: 16px; line-height: 1.35; field-sizing: fixed; resize: none }
.words-box p { margin: 0; color: #ff9d8f; font-size: 0.85rem; line-height: 1.25; overflow-wrap: anywhere }
.words-box .segmented { display: flex; width: 100% }
.words-box .segmented button { flex: 1 }
.words-box button[aria-pressed=true] { background: var(--marigold); color: var(--night) }

.swatches { display: flex; justify-content: space-between; max-width: 260px; margin-top: 8px; padding: 0 3px }
.swatches button { width: 26px; height: 26px; min-height: 0; border-radius: 50% }
.swatches button[aria-pressed=true] { box-shadow: 0 0 0 2px var(--panel), 0 0 0 4px var(--cream) }

.slider { display: flex; align-items: center; gap: 4px; margin-top: 4px }
.slider span { margin: 0; flex: 0 0 2.7rem; white-space: nowrap }
.slider input { width: 100%; min-width: 0 }
.slider .reading { color: var(--dim); font-size: 0.8rem; text-align: right }

.bench { grid-area: bench; display: flex; flex-direction: column; gap: 8px; container-type: inline-size }
.board { position: relative; flex: 1; border-radius: 8px; background: var(--night) }
#bench { position: absolute; height: 100%; border-radius: 8px; touch-action: none }
#bench.over-paper { cursor: crosshair }
#bench.over-blade { cursor: move }
#bench:is(.over-turn_knob, .over-size_knob) { cursor: grab }

.hint { margin: 0; color: var(--dim); font-size: 0.85rem; text-align: center }

/* This stays on the screen while any of the bench does. It keeps one height whatever it says, so
   that the paper doesn't shift in a drag. */
.blow { position: sticky; bottom: 0; display: flex; justify-content: center; column-gap: 0.3em; background: var(--panel); white-space: nowrap }
.blow strong { color: var(--marigold) }
.blow .others-loss { color: #ff9d8f; font-weight: 600 }

@container (max-width: 500px) {
  .blow { flex-direction: column; align-items: center }
}

.opened { grid-area: opened }
#opened { margin-top: 8px; aspect-ratio: 4 / 3; max-height: 36dvh; border-radius: 8px; background: var(--night) }

.report { grid-area: report; display: flex; flex-direction: column; gap: 8px; min-height: 0; container-type: inline-size }
.report footer { display: flex; gap: 8px }
.report footer label { flex: 0 0 6.7rem; display: flex; align-items: center; gap: 7px; margin: 0; font-size: 0.85rem; line-height: 1.15; cursor: pointer }
.report footer input { flex: none; margin: 0 }
.report footer button { flex: 1; min-height: 44px; padding: 0 8px; font-size: 1rem; line-height: 1.1; white-space: normal }
.report footer small { display: block; color: inherit; font-size: 0.8rem }
.app button.primary { border: 0; background: var(--marigold); color: var(--night); font-weight: 600 }
.findings { flex: 1; display: grid; grid-template-columns: minmax(0, 1fr); align-content: start; gap: 7px; margin: -4px; padding: 4px; overflow-y: auto }

@container (max-width: 320px) {
  .report footer svg { display: none }
}

/* Each finding begins with a swatch of the mark that stands for it on the paper. */
.finding { display: flex; align-items: center; gap: 9px; margin: 0; line-height: 1.25 }
.finding::before { content: ""; flex: none; width: 20px; height: 20px; border-radius: 5px; text-align: center; line-height: 20px }
.finding.idle { color: var(--dim) }
.finding.idle::before { display: none }
.finding.safe::before { content: "✓" / ""; background: #dfe6f5; color: var(--night) }
.finding.drop::before { background: repeating-linear-gradient(135deg, #5c0a1c 0 4px, #ff9d8f 4px 6px) }
.finding.drop strong { color: #ff9d8f }
.finding.neck.new::before { border: 1.5px solid white; border-radius: 50%; box-shadow: inset 0 0 0 3px #1f3dff, inset 0 0 0 4.5px white }
.finding.neck.new strong { color: #a9b8ff }
.finding.neck.old::before { background: radial-gradient(circle, white 3px, var(--night) 3.75px 4.5px, transparent 5px) }
.finding.offer::before { content: attr(data-number); border-radius: 50%; background: #12e0a5; color: var(--night); font-weight: 600 }
.finding.caution::before { content: "!" / ""; background: var(--marigold); color: var(--night); font-weight: 700 }
.finding button { flex: none; margin-left: auto }
.finding button:not(.ghost) { border: 0; background: #12e0a5; color: var(--night); font-weight: 600 }
.finding.caution button { background: var(--marigold) }

/* One row, however many there are, so that the findings below stay near. */
.others { display: flex; gap: 4px; height: max-content; margin: -3px; padding: 3px; overflow-x: auto; scrollbar-width: thin }
.others button { flex: none; padding: 3px; border-radius: 6px; background: var(--night) }
.others button svg { display: block; width: 68px; height: 51px }

.rack { margin-top: 12px }
.rack ul { margin-top: 10px }
.rack li { gap: 0; padding: 4px 4px 4px 0 }
.thumbnail { padding: 6px; border-radius: 8px; background: var(--night) }
.thumbnail[aria-pressed=true] { box-shadow: 0 0 0 2px var(--marigold) }
.thumbnail svg { display: block; width: clamp(80px, 10vw, 128px); height: auto }

.take-down { width: min(22rem, 100vw - 24px); background: var(--panel) }
.take-down [role=img] { margin-block: 12px; padding: 12px; border-radius: 8px; background: var(--night) }
.take-down svg { display: block; width: 100%; max-height: 40dvh }

/* A warning can stay until it's dismissed, or be about the report, so it goes over the sky. */
.toasts:has([data-kind=warning]) { --toasts-inset: 108px 1rem auto auto }

/* The notice in blow.stet has no use for its button. */
.toast button:empty, .toast button:empty + kbd { display: none }

.help { width: min(40rem, 100vw - 24px); background: var(--panel) }
.help h2 { outline: 0 }
.help :is(ol, ul) { margin-block: 8px; padding-left: 1.3em }
.help li { margin-block: 6px }
.help dl.shortcuts { display: grid; grid-template-columns: repeat(auto-fit, minmax(15rem, 1fr)); column-gap: 28px; margin-block: 8px 16px }

.fiesta {
  width: 100vw;
  max-width: none;
  height: 100dvh;
  max-height: none;
  margin: 0;
  border: 0;
  border-radius: 0;
  background: linear-gradient(#120c38, #35176a 40%, #8c2a6e 68%, #e8604c 86%, #ffb45c);
}

.fiesta canvas { position: absolute; inset: 0; height: 100%; margin: 0 }
.fiesta button { position: absolute; bottom: 14px; left: 14px }

@media (max-height: 760px) {
  #sky { height: 112px }
  .workshop { height: max(530px, 100dvh - 175px) }
}

/* The report keeps one height, so that nothing shifts under a finger as its findings change. */
@media (max-width: 980px) {
  .masthead small { display: none }
  .workshop { grid-template: "bench opened" auto "bench report" 230px "toolbox toolbox" auto / minmax(0, 1fr) 300px; height: auto }
  .toolbox { display: grid; grid-template-columns: repeat(auto-fit, minmax(min(290px, 100%), 1fr)); gap: 12px 24px }
  .choices, .choices.chisels { grid-template-columns: repeat(6, minmax(0, 1fr)); gap: 5px }
  .chisels button.words { grid-area: 2 / 1 / auto / -1; display: flex; justify-content: center; align-items: center; padding: 4px }
}

@media (max-width: 680px) {
  .masthead { flex-wrap: wrap; justify-content: center; gap: 4px; padding-inline: 4px }
  .masthead h1 { flex-basis: 100%; text-align: center }
  #sky { height: 104px }
  main { padding-inline: 8px }
  .panel { padding: 10px }
  .workshop { grid-template: "opened" auto "bench" 380px "report" 184px "toolbox" auto / minmax(0, 1fr); gap: 8px }
  .opened { display: grid; grid-template-columns: 1fr 190px; align-items: center; padding-block: 6px }
  .opened h2 small, .rack h2 small { display: block; margin: 0 }
  #opened { margin: 0 }
  .choices button { font-size: 0.7rem }
  .thumbnail svg { width: 15vw }
}

.patterns { display: none }

@page { size: landscape; margin: 8mm }

@media print {
  .app { min-height: 0; background: none; color: black }
  .app > :not(.patterns) { display: none }
  .patterns { display: block }
  .patterns figure { width: 240mm; margin: 0 auto; padding-top: 1mm; break-inside: avoid }
  .patterns svg { display: block; max-width: none; overflow: visible }
  .patterns figcaption { margin-top: 2mm; color: black; font-size: 9pt }
}
