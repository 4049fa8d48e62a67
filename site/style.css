@import "stet/look";

@palette { color: #c8402c; gray: warm }

:root {
  --radius: 0.7rem;
  --font-heading: ui-rounded, Georgia, serif;
}

main {
  position: fixed;
  inset: 0;
  display: grid;
  grid-template: auto minmax(0, 1fr) auto / minmax(0, 1fr);
  background: #faf3e3;
}

/* The header's height is fixed, so that the sheet doesn't move under the crayon as the words change. */
main > header {
  display: flex;
  align-items: center;
  justify-content: space-between;
  gap: 0 2rem;
  height: 4rem;
  padding: 0 1.25rem;
  overflow: hidden;
}

main > header > div { min-width: 0; max-width: 100%; }
main > header h1 { margin: 0; font-size: 1.3rem; line-height: 1.3; white-space: nowrap; overflow: hidden; text-overflow: ellipsis; }
main > header p { margin: 0; line-height: 1.3; }

main > footer {
  display: flex;
  flex-wrap: wrap;
  align-items: center;
  justify-content: center;
  gap: 0.35rem 0.5rem;
  padding: 0.5rem;
}

main > footer > button[aria-pressed="true"] { background: #2b4f59; color: white; }
main > footer > .zoom > * { position: static; }

.tabletop { position: relative; background: #2b4f59; }
.tabletop canvas { position: absolute; width: 100%; height: 100%; touch-action: none; cursor: crosshair; }
.tabletop canvas:focus-visible { outline-offset: -4px; }
.tabletop canvas.zoomed { cursor: grab; }
.tabletop > p:not(.refusal) { position: absolute; inset: 40% 1rem auto; text-align: center; color: white; }
.tabletop > .refusal { position: absolute; inset: 0.25rem 0.5rem auto; width: fit-content; margin: 0 auto; pointer-events: none; }

.tally { display: grid; text-align: right; white-space: nowrap; font-variant-numeric: tabular-nums; }
.tally strong { font-size: 1.1rem; }

dialog.pattern { width: 60rem; max-width: calc(100vw - 1rem); }
dialog.pattern .directions { white-space: normal; }

dialog.wardrobe { width: 60rem; max-width: calc(100vw - 1rem); }
#rail { outline: none; }
#rail ul { display: grid; grid-template-columns: repeat(auto-fill, minmax(min(12rem, 45%), 1fr)); gap: 0.6rem; margin: 0; padding: 0; list-style: none; }
#rail li { display: grid; grid-template: 1fr auto auto / minmax(0, 1fr); gap: 0.4rem; margin: 0; padding: 0.5rem; }
#rail canvas { width: 100%; height: auto; border-radius: 0.4rem; background: #2b4f59; }
#rail input { width: 100%; min-width: 0; }
#rail .choose, #rail .damaged { display: grid; gap: 0.3rem; text-align: center; white-space: normal; overflow-wrap: anywhere; }
#rail .choose { grid-template-columns: minmax(0, 1fr); align-content: start; }
#rail .damaged { grid-row: span 2; align-content: center; min-height: 6rem; }

@media (max-width: 44rem) {
  main > header { flex-direction: column; justify-content: start; height: 5rem; padding: 0.5rem 0.25rem 0; text-align: center; }
  main > header h1 { font-size: 1.15rem; }
  main > header p { font-size: 0.85rem; }
  .tally { display: flex; gap: 0.5rem; }
  .tally strong { font-size: inherit; }
}

/* The buttons then take two rows on a phone. */
@media (max-width: 30rem) {
  main > footer { column-gap: 0.15rem; padding-inline: 0.15rem; }
  main > footer > button { padding-inline: 0.35rem; gap: 0.2rem; font-size: 0.8rem; }
}
