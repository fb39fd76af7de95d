@import "stet/look";

@palette { color: #a8325e; gray: warm }

:root {
  --paper: #f8f3e6;
  --ink: #26332b;
  --rule: #ddd4bd;
  --font-heading: "Iowan Old Style", "Palatino Linotype", Palatino, Georgia, serif;
}

.game {
  display: grid;
  grid-template-columns: minmax(0, 1fr) 340px;
  height: 100dvh;
  background: var(--paper);
  color: var(--ink);
}

.stage { position: relative; overflow: hidden; }
.stage canvas { position: absolute; width: 100%; height: 100%; touch-action: none; cursor: crosshair; }
.stage canvas.reading { cursor: pointer; }

.wind {
  position: absolute;
  inset: 12px auto auto 12px;
  display: flex;
  align-items: center;
  gap: 8px;
  margin: 0;
  padding: 5px 14px 5px 5px;
  border-radius: 99px;
  background: #fffcf2e8;
  font-weight: 600;
  pointer-events: none;
}
.wind span {
  display: grid;
  place-items: center;
  width: 26px;
  height: 26px;
  border-radius: 50%;
  background: #2b5680;
  color: white;
}

.hint {
  position: absolute;
  inset: auto 12px 12px;
  width: fit-content;
  margin: auto;
  padding: 7px 16px;
  border-radius: 99px;
  background: #26332be6;
  color: white;
  text-align: center;
  pointer-events: none;
}

.stage-buttons { position: absolute; inset: 12px 12px auto auto; display: grid; justify-items: end; gap: 6px; pointer-events: none; }
.stage-buttons button { border-radius: 99px; background: #fffcf2e8; pointer-events: auto; }
.stage-buttons .reading { background: var(--primary); color: white; }

/* The notebook, beside the stage */

.notebook {
  display: flex;
  flex-direction: column;
  gap: 14px;
  padding: 20px;
  overflow-y: auto;
  border-left: 1px solid var(--rule);
}
.notebook :is(h1, h2, p, dl, dd) { margin: 0; }
.notebook h1 { font-size: 1.4rem; line-height: 1.2; }
.notebook h2 { font-size: 1.08rem; }
.notebook :is(section, fieldset) { display: flex; flex-direction: column; gap: 12px; }
.notebook fieldset { margin: 0; padding: 0; border: 0; }
.notebook :is(small, dt, .date) { color: #5d6455; }
.notebook footer { display: flex; justify-content: space-between; margin: auto -8px -8px; }

.census {
  display: flex;
  justify-content: space-between;
  padding: 10px 0;
  border-block: 1px solid var(--rule);
}
.census dt { font-size: 0.78rem; }
.census dd { font: 600 1.35rem var(--font-heading); }

.picker { display: flex; align-items: center; gap: 6px; }
.picker h2 { flex: 1; }

.kinds { display: grid; grid-template-columns: 1fr 1fr; gap: 8px; }
.kinds button {
  display: grid;
  align-content: start;
  gap: 2px;
  padding: 9px 10px;
  border: 1px solid #b9af96;
  border-radius: 10px;
  text-align: left;
  white-space: normal;
}
.kinds small { line-height: 1.3; }
.kinds [aria-pressed="true"] {
  border-color: var(--primary);
  background: white;
  box-shadow: 0 0 0 1px var(--primary);
}

.sliders { display: grid; gap: 8px; }
.sliders span { display: flex; justify-content: space-between; }
.sliders input { width: 100%; }

.outlook { padding: 9px 12px; border-radius: 10px; background: #f3e0c8; }
.outlook b { color: #85390f; font-size: 0.82rem; }
.outlook.good { background: #e0ebcd; b { color: #28591f; } }
.outlook.later { background: #dfe9f1; b { color: #2b5680; } }

.seed-card { padding: 8px 12px; border: 2px solid var(--primary); border-radius: 10px; background: white; outline: 0; }

.counts { display: grid; gap: 6px; }
.counts div { display: flex; flex-wrap: wrap; gap: 3px 4px; font-size: 0.82rem; }
.counts dt { width: 100%; font-size: 0.78rem; }
.counts dd { padding: 1px 8px; border-radius: 99px; background: #e9e2cf; }
.counts .hopeful dd { background: #e0ebcd; }
.counts .hopeful .verdicts { padding-inline: 0 4px; background: none; }

.report { font: 1rem/1.4 var(--font-heading); }
.report .throw { display: block; margin-bottom: 4px; font-weight: 600; }

/* Whatever comes before the button, it stays in view. */
.go { position: sticky; bottom: -10px; min-height: 46px; font-size: 1rem; }

.chronicle { flex: 1; }
.notebook .headline { color: var(--primary-text); font: 700 1.3rem/1.2 var(--font-heading); }
.notebook .story { margin-top: 4px; color: inherit; font: 1rem/1.4 var(--font-heading); }

.timeline { display: grid; grid-template-columns: 4em minmax(0, 1fr) auto auto; align-items: center; gap: 8px; }

.forebears { flex: 1 0 8rem; margin: 0; padding: 0; overflow-y: auto; list-style: none; contain: size; }
.forebears li { display: grid; margin: 0; padding: 3px 0 3px 12px; border-left: 5px solid; }

.guide { width: min(38rem, 100vw - 2rem); max-width: none; }
.guide header { display: flex; align-items: center; justify-content: space-between; }
.guide p { color: var(--ink); }
.legend { display: grid; grid-template-columns: repeat(auto-fill, minmax(9rem, 1fr)); gap: 10px; padding: 0; }
.legend li { display: grid; margin: 0; padding-left: 8px; border-left: 28px solid; }
.looks li { grid-template-columns: auto 1fr; align-content: start; column-gap: 8px; padding: 0; border: 0; }
.looks canvas { grid-row: span 2; width: 36px; height: 36px; }

@media (max-width: 720px) {
  .game { grid-template: 52dvh minmax(0, 1fr) / minmax(0, 1fr); }
  .notebook { border-left: 0; }
}

@media (max-width: 720px), (max-height: 600px) {
  .notebook { gap: 10px; padding: 10px 14px; }
  .notebook h1 { font-size: 1.1rem; }
  .hint { inset: auto 0 0; width: auto; padding: 0; border-radius: 0; font-size: 12px; line-height: 18px; }
  .sliders { grid-template-columns: 1fr 1fr; gap: 16px; }
  .seed-card { padding-block: 4px; line-height: 1.35; }

  /* What a turn needs comes first, so that it takes no scrolling. */
  .notebook :is(header, .alert) { order: -2; }
  .notebook section, .go, .kinds { order: -1; }
}

/* On a narrow slope, the longest wind has to fit beside "Map". */
@media (max-width: 374px) {
  .wind { gap: 5px; padding-right: 9px; font-size: 12px; }
}

/* A phone that's on its side */
@media (min-width: 540px) and (max-width: 720px) and (max-height: 600px) {
  /* The slope is so low that "too cold" reaches the top left corner. */
  .wind { inset: auto 12px 24px auto; }

  /* A card scrolls into view, and a taller one would push the burst button out. */
  .notebook .seed-card p { display: inline-block; margin-right: 0.3em; }
  .seed-card small { display: block; }
}
