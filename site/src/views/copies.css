.difference { fill: var(--gold) }
.difference rect { fill-opacity: 0.85 }
.difference path { fill: none; stroke: white; stroke-dasharray: 4 4 }

.difference text {
  font-size: 14px;
  font-weight: 600;
  paint-order: stroke;
  stroke: var(--ground);
  stroke-width: 4px;
  stroke-linejoin: round;
}
