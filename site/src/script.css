/* Its parts keep their height and take its width, so it only ever scrolls up and down. The padding
   leaves room for the outline of the line that's selected. */
.script {
  display: grid;
  grid-template-columns: minmax(0, 1fr);
  grid-auto-rows: max-content;
  gap: 0.15rem;
  margin: -3px;
  padding: 3px;
  overflow-y: auto;
}

h2 { margin: 0; font-size: 1.1rem }
p { margin: 0 0 0.45rem; font-size: 0.875rem }

.script > button { justify-self: start; border: 2px solid var(--ink); background: var(--paper) }
.tips { margin: 0.5rem 0 0; font-size: 0.8rem }

.script :global(ul) { display: grid; grid-template-columns: minmax(0, 1fr); gap: 0.5rem }

.script :global(li) {
  gap: 0;
  padding: 0.3rem 0.4rem 0.4rem 0;
  border: 2px solid var(--ink);
  border-radius: var(--radius);
  background: var(--paper);
}

.script :global(li:has(.selected)) { box-shadow: 0 0 0 2px var(--pencil); border-color: var(--pencil) }

.line { display: grid; flex: 1; grid-template-columns: minmax(0, 1fr) auto auto; gap: 0.2rem; min-width: 0 }

/* Where a cue is too long, only its voice wraps, so the buttons keep their corner. */
.cue { display: flex; grid-column: 1 / -1; align-items: start; gap: 0.1rem }
.cue > :global(button) { flex: none }
.voice { display: flex; flex: 1; flex-wrap: wrap; align-self: center; align-items: center; gap: 0.1rem; min-width: 0 }

.read-at {
  flex: none;
  min-width: 1.4rem;
  border-radius: 1rem;
  background: var(--pencil);
  color: #fff;
  font-size: 0.8rem;
  font-weight: 800;
  line-height: 1.4rem;
  text-align: center;
}

.too-soon { background: #d3261f }

select {
  field-sizing: content;
  width: auto;
  min-height: 1.9rem;
  padding-block: 0;
  padding-inline-start: 0.4rem;
  border-color: transparent;
  background-color: transparent;
  box-shadow: none;
  font-weight: 650;
}

@media (pointer: coarse) {
  select { padding-inline: 0.2rem 1.5rem }
}

select:hover { background-color: var(--board) }
.temper { color: var(--temper) }

textarea { min-height: 0; padding: 0.3rem 0.5rem; resize: none; border-color: #d9cfbd; background: #fff }
