@import "stet/look";
@palette { color: #e0b068; gray: warm }

:root {
  color-scheme: dark;
  --font-size: 14px;
  --font-heading: "Iowan Old Style", Palatino, Georgia, serif;
  --spacing: 3.5px;
  --room: #0d0c0f;
  --brass: #e0b068;
}

.silica { --ingredient: #dfe3ea; }
.alumina { --ingredient: #c3a2f2; }
.iron { --ingredient: #7cc576; }
.soda { --ingredient: #f0cf65; }
.potash { --ingredient: #f58f9f; }
.water { --ingredient: #62bdf0; }
.dot { display: inline-block; width: 0.55rem; height: 0.55rem; margin-right: 0.35rem; border-radius: 50%; background: var(--ingredient); }

body { margin: 0; background: var(--room); }

/* On a phone the microscope stays at the top, and the controls scroll under it. */
main { display: flex; flex-direction: column; gap: 0 1.5rem; padding: 0 1rem; background: var(--room); }
main > header { grid-area: title; padding-top: 1rem; }
.microscope { grid-area: microscope; position: sticky; top: 0; z-index: 1; --size: min(100%, 50dvh); }
/* This is the microscope's height with a caption of three lines, so the focus stays below it. */
html { scroll-padding-top: calc(min(100vw - 2rem, 50dvh) + 5rem); }
.making { grid-area: making; }
.reading { grid-area: reading; }

@media (min-width: 700px) {
  html { scroll-padding-top: 0; }
  main {
    display: grid;
    grid-template: "microscope title" auto "microscope making" auto "microscope reading" 1fr / minmax(0, 1fr) 19rem;
    padding: 0 1.5rem;
  }
  .microscope { height: 100dvh; --size: min(100%, 100dvh - 5rem); }
  /* The slide is centered here, so a caption that grew would move it under the pointer. */
  figcaption { height: 2.6rem; }
}

@media (min-width: 1200px) {
  main { grid-template: "title microscope reading" auto "making microscope reading" 1fr / 17rem minmax(0, 1fr) 18rem; }
}

h1 { margin: 0 0 0.3rem; font-size: 2rem; font-weight: 500; line-height: 1.05; }
h1 em { display: block; color: var(--brass); font-size: 1.25rem; }
h2 { display: flex; justify-content: space-between; margin: 0; font-size: 1.1rem; font-weight: 500; }
h2 small { color: var(--brass); font-size: inherit; font-variant-numeric: tabular-nums; }
p { margin: 0; }

.panel { display: flex; flex-direction: column; gap: 0.9rem; padding: 0.9rem 0; }
.panel section { display: grid; gap: 0.5rem; padding-top: 0.7rem; border-top: 1px solid #2a2729; }
.references { grid-template-columns: 1fr 1fr; }
.reading section:first-child { border: 0; }
.panel .muted, header .muted { font-size: 0.8rem; }
.segmented { display: flex; width: 100%; }
.segmented button { flex: auto; padding-inline: 0.3rem; font-size: 0.8rem; }
.segmented [aria-pressed="true"] { color: #1b1408; background: var(--brass); }
.minerals .segmented { flex-wrap: wrap; }
.minerals .segmented button { flex-basis: 21%; min-width: max-content; padding-inline: 0.2rem; }

.panel label { font-size: 0.8rem; font-weight: 400; }
.slider { display: grid; grid-template-columns: 6.6rem 1fr 3rem; align-items: center; gap: 0.3rem; font-size: 0.8rem; }
.slider label { display: block; white-space: nowrap; }
.slider input { width: 100%; min-width: 0; height: 1.1rem; min-height: 0; margin: 0; }
.slider > span { text-align: right; white-space: nowrap; font-variant-numeric: tabular-nums; }

.microscope {
  display: flex;
  flex-direction: column;
  align-items: center;
  justify-content: center;
  gap: 0.6rem;
  box-sizing: border-box;
  margin: 0;
  padding-top: 0.8rem;
  background: var(--room);
}
.eyepiece { position: relative; width: var(--size); aspect-ratio: 1; overflow: clip; user-select: none; }
canvas { position: absolute; width: 100%; height: 100%; border-radius: 50%; touch-action: none; cursor: crosshair; }
canvas.on-ring { cursor: grab; }
.no-gpu { position: absolute; inset: 0; display: grid; place-items: center; pointer-events: none; }
figcaption { min-height: 2.6rem; margin: 0; color: #d9d2c7; font-size: 0.9rem; line-height: 1.3; text-align: center; }

.order { width: min(36rem, 100vw - 1rem); max-width: none; }
.guide { width: min(58rem, 100vw - 1rem); max-width: none; }
.guide h2 { align-items: center; margin: 0.8rem 0 0.4rem; }
.guide h2:first-child { margin-top: 0; }
.clues { display: grid; grid-template-columns: repeat(auto-fit, minmax(14rem, 1fr)); gap: 0.5rem 1.5rem; }
.guide td, .guide th { height: auto; padding-block: 0.3rem; }
