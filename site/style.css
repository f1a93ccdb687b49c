@import "stet/look";

@palette { color: #b8231f; gray: warm; buttons: ink }

/* The page is a drawing board, so it stays light, as the artwork does. */
:root {
  --ink: #2a2130;
  --paper: #fffdf6;
  --board: #f5ecd9;
  --pencil: #1f74d0;
  --radius: 8px;
}

html, body { background: var(--board); color: var(--ink) }

[data-temper] { --temper: var(--ink) }
[data-temper="whisper"] { --temper: #1c7670 }
[data-temper="thought"] { --temper: #4b4fb5 }
[data-temper="shout"] { --temper: #c2261f }

.studio { max-width: 105rem; margin: 0 auto; padding: 0 1.25rem 1rem; background: none; --ring: var(--pencil) }

.studio > header {
  display: flex;
  flex-wrap: wrap;
  align-items: center;
  justify-content: space-between;
  gap: 0.5rem 1rem;
  padding: 0.8rem 0;
}

h1 { display: flex; gap: 0.4rem; margin: 0 }

h1 svg {
  width: auto;
  height: clamp(1.2rem, 5.6vw, 2.1rem);
  fill: none;
  stroke-width: 2;
  stroke-linecap: round;
  stroke-linejoin: round;
}

.toolbar, .tools { display: flex; flex-wrap: wrap; gap: 0.2rem 0.4rem }
.toolbar select { width: auto }

/* A message may quote whole lines. */
.toast { max-height: 50dvh; align-items: baseline; overflow-y: auto; overflow-wrap: anywhere; white-space: pre-line }

/* The panel is as wide as it can be while it and the guide both fit the window's height. The script has
   room for its longest cue beside a scroll bar. */
main {
  display: grid;
  grid-template-columns: minmax(0, max((100dvh - 12rem) * 1.5, 36rem)) minmax(22.5rem, 1fr);
  grid-template-rows: auto minmax(0, 1fr);
  align-items: start;
  gap: 0.7rem 1.25rem;
  max-height: calc(100dvh - 5rem);
}

.desk { display: grid; grid-area: 1 / 1 / span 2; gap: 0.8rem; margin: 0; padding: 0 }

/* A long script scrolls by itself, so that the panel and the notes stay in sight. */
aside { display: flex; flex-direction: column; gap: 0.7rem; max-height: 100% }

@media (max-width: 56rem) {
  .studio { padding-inline: 0.6rem }
  .toolbar, .tools { flex: auto; max-width: 100%; justify-content: space-between; column-gap: 0 }
  .tools { flex-wrap: nowrap; min-width: 0 }
  .toolbar .icon { width: 2rem; min-width: 0 }
  .toolbar button:not(.icon) { flex: none; padding-inline: 0.4rem; font-size: 0.875rem }
  .toolbar select { min-width: 0; padding-inline: 0.3rem 1.75rem; text-overflow: ellipsis }
  .toolbar button:not(.icon) svg { display: none }
  main { grid-template-columns: minmax(0, 1fr); grid-template-rows: none; gap: 0.8rem; max-height: none }
  .desk { display: contents }
  aside { max-height: none }
}

/* On a phone the panel stays in sight while its words are typed below it. */
@media (max-width: 40rem) and (max-aspect-ratio: 3/4) {
  html { scroll-padding-top: 70vw }
  #stage { position: sticky; top: 0; z-index: 2 }
}
