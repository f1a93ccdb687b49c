.badge-pin { cursor: move }
circle { fill: var(--pencil); stroke: var(--paper); stroke-width: 35 }
text { fill: #fff; font-size: 240px; font-weight: 800; text-anchor: middle }
.too-soon circle { fill: #d3261f }

@media (prefers-reduced-motion: no-preference) {
  .too-soon circle { animation: throb 0.6s ease-in-out 6 alternate }
}

@keyframes throb { to { transform: scale(1.3) } }

@container (max-width: 36rem) {
  circle, text { scale: 1.4 }
}
