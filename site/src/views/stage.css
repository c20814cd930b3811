#stage {
  position: absolute;
  inset: 0;
  width: 100%;
  height: 100%;
  touch-action: none;
  user-select: none;
}

.thing { transition: opacity 0.4s }
.stacked { opacity: 0 }
.lifted { opacity: 0.25 }
.target { fill: var(--gold); fill-opacity: 0.22 }
.over-thing { cursor: grab }
