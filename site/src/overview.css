.overview { display: grid; grid-template-columns: minmax(0, 1fr) auto; align-items: center; gap: 0.25rem }
h2 { margin: 0; font-size: 1.1rem; white-space: nowrap }
.arrange { display: flex }

.pictures {
  display: grid;
  grid-column: 1 / -1;
  grid-template-columns: repeat(6, minmax(0, 1fr));
  gap: 0.4rem;
  margin: 0;
  padding: 0;
  border: 0;
  box-shadow: none;
  overflow: visible;
}

.pictures :global([role="tab"]) {
  position: relative;
  display: block;
  height: auto;
  min-height: 0;
  margin: 0;
  padding: 0;
  border: 0;
  border-radius: 2px;
  outline-offset: 4px;
}

.pictures :global([aria-selected="true"]) { box-shadow: 0 0 0 3px var(--pencil) }
.picture { display: block; width: 100%; height: auto; pointer-events: none }

.number, .mark {
  position: absolute;
  bottom: 0;
  display: grid;
  place-items: center;
  width: 1.1rem;
  height: 1.1rem;
  color: #fff;
}

.number { left: 0; background: var(--ink); font-size: 0.75rem; font-weight: 800; line-height: 1 }
.mark { right: 0 }
.mark :global(svg) { width: 0.8rem; height: 0.8rem }
.has-warning { background: #d3261f }
.has-note { background: var(--pencil) }

@media (max-width: 22rem) {
  h2 { font-size: 1rem }
  .arrange > button:first-child { padding-inline: 0.2rem }
}

/* A tall window has room for larger pictures. */
@media (min-width: 56.01rem) and (min-height: 56rem) {
  .pictures { grid-template-columns: repeat(3, minmax(0, 7.5rem)) }
}
