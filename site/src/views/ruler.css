nav {
  display: flex;
  align-items: center;
  gap: 16px;
  padding: 6px 10px;
  background: var(--ground);
  border-top: 1px solid var(--edge);
}

.track { position: relative; flex: 1; height: 58px }
.track svg { width: 100%; height: 100%; overflow: visible }

line { stroke: #56608c; stroke-width: 1.5 }
circle { fill: #b4bdd8 }
circle.ours { fill: var(--gold) }
text { fill: #b4bdd8; font-size: 13px; text-anchor: middle }

/* The field overhangs by half of its thumb, so that the thumb's middle meets the marks. */
input {
  appearance: none;
  position: absolute;
  top: 0;
  left: -5px;
  width: calc(100% + 10px);
  max-width: none;
  height: 48px;
  margin: 0;
  overflow: visible;
  background: none;
  cursor: ew-resize;
}

input::-webkit-slider-runnable-track { height: 28px; background: none }
input::-moz-range-track { background: none }

input::-webkit-slider-thumb {
  appearance: none;
  width: 10px;
  height: 28px;
  margin: 0;
  border: 0;
  border-radius: 5px;
  background: white;
  box-shadow: 0 0 12px #fff8;
}

input::-moz-range-thumb { width: 10px; height: 28px; border: 0; border-radius: 5px; background: white }

@media (max-width: 600px) {
  nav { gap: 10px; padding-inline: 2px }
  text { font-size: 10px }
}
