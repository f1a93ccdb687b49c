.guide { display: flex; flex-wrap: wrap; gap: 0.5rem 1rem; align-items: center }
p { flex: 100%; margin: 0; font-size: 0.95rem }

.tempers {
  display: grid;
  flex: 5 1 36rem;
  grid-template-columns: repeat(4, minmax(0, 1fr));
  gap: 0.5rem;
}

.temper-card {
  display: flex;
  align-items: center;
  gap: 0.35rem;
  padding: 0.5rem 0.35rem;
  border: 2px solid #d9cfbd;
  border-radius: var(--radius);
  background: var(--paper);
  text-align: start;
  transition: border-color 0.15s, box-shadow 0.15s;
}

.temper-card:hover, .lit { border-color: var(--temper) }
.lit { box-shadow: 3px 3px 0 var(--temper) }
.temper-card span { display: grid; line-height: 1.25 }
.temper-card b, .gauge b { color: var(--temper) }
small { font-size: 0.78rem; color: #665d68; white-space: nowrap }

svg { min-width: 0; width: 3.6rem; height: auto; fill: none; stroke-width: 110; stroke-linejoin: round }
.track { stroke: #c9bda6 }
.nib { stroke: var(--temper) }

@media (prefers-reduced-motion: no-preference) {
  .nib { stroke-dasharray: 1; animation: slowly 5s linear 6 }
  [data-temper="speech"] .nib, [data-temper="shout"] .nib { animation-name: quickly }
}

@keyframes slowly { from { stroke-dashoffset: 1 } 65%, to { stroke-dashoffset: 0 } }
@keyframes quickly { from { stroke-dashoffset: 1 } 22%, to { stroke-dashoffset: 0 } }

.gauges { display: flex; flex: 1 1 9rem; flex-wrap: wrap; gap: 0.3rem 1rem; font-size: 0.8rem }
.gauge { flex: 1 1 8rem }
.groove { position: relative; height: 0.5rem; border-radius: 1rem; background: #ddd2bc }
.level { height: 100%; border-radius: inherit; background: var(--temper); transition: width 0.1s }
.groove::after { content: ""; position: absolute; inset: -2px auto -2px 50%; border-left: 2px solid var(--ink) }

@media (max-width: 40rem) {
  .tempers { gap: 0.3rem }
  .temper-card { flex-direction: column; gap: 0; padding: 0.2rem 0.1rem 0.35rem; text-align: center }
  small { font-size: 0.7rem; white-space: normal }
  svg { width: 2.6rem }
}
