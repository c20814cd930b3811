figure {
  display: grid;
  align-content: center;
  gap: 8px;
  min-height: 170px;
  margin: 0;
  padding: 12px;
  border-radius: 12px;
  background: #27366b;
}

svg { width: 100%; height: 116px }
figcaption { margin: 0; color: white; font-size: 0.9rem; text-align: center }
