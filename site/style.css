@import "stet/look";

@palette { color: #ffc94d; gray: cool }

:root {
  --gold: #ffc94d;
  --ground: #10142a;
  --panel: #171c38;
  --edge: #ffffff1f;
  --radius: 10px;
  --font-heading: "Iowan Old Style", "Palatino Linotype", Palatino, Georgia, serif;
}

.app {
  display: grid;
  grid-template: "top" auto "main" 1fr;
  height: 100dvh;
  background: var(--panel);
}

.app > main { grid-area: main; display: grid; min-width: 0; min-height: 0 }
.theater { position: relative; overflow: hidden }

/* These are the pens that the drawings in art/ share. */
.art { fill: currentColor; stroke-linecap: round; stroke-linejoin: round }
.art .shade { fill: #140c2e; opacity: 0.22 }
.art .shine { fill: white; opacity: 0.4 }
.art .ink { fill: #23243d }
.art .glass { fill: #d5efff }
.art .neutral { fill: #dfe3f0 }
.art .leaf { fill: #3f9e5c }
.art .wood { fill: #7d5438 }
.art .line { fill: none; stroke: currentColor }
.art .ink-line { fill: none; stroke: #23243d }
.art .pale-line { fill: none; stroke: white }
