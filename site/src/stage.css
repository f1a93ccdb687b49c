.stage {
  position: relative;
  container-type: inline-size;
  box-shadow: 5px 5px 0 #2a21302b;
  outline-offset: 3px;
}

svg { display: block; width: 100%; cursor: crosshair; touch-action: none; user-select: none }

.invitation {
  position: absolute;
  inset: 20% 22% auto;
  margin: 0;
  font-size: max(3cqw, 0.9rem);
  font-weight: 600;
  line-height: 1.3;
  text-align: center;
  color: #24505a;
  pointer-events: none;
}

.crop-marks { fill: none; stroke: var(--pencil); stroke-width: 45; stroke-linecap: round }
.grip { fill: transparent; cursor: move }
.ellipsis { stroke: #b5adb8; stroke-width: 80; stroke-linecap: round }

.wet-ink { fill: none; stroke-linecap: round; stroke-linejoin: round }
.wet-ink polyline { stroke: var(--temper, var(--pencil)); stroke-width: 45 }
.wet-ink .casing { stroke: var(--paper); stroke-width: 105 }

.wet-ink text {
  fill: var(--temper);
  stroke: var(--paper);
  stroke-width: 110;
  paint-order: stroke;
  font-size: 360px;
  font-weight: 800;
  text-anchor: middle;
}
