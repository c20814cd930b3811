@import "stet/look";

@palette { color: #ffc94d; gray: cool }

:root {
  --gold: #ffc94d;
  --ground: #10142a;
  --panel: #171c38;
  --edge: #ffffff1f;
  --radius: 10px;
  --font-heading: "Iowan Old Style", "Palatino Linotype", Palatino, Georgia, serif;
}

.app {
  --popover: #222950;
  --secondary: #2c3463;
  --accent: #364078;

  display: grid;
  grid-template: "top top" auto "side main" 1fr / 18.5rem 1fr;
  height: 100dvh;
  background: var(--panel);
}

.app :is(select, input:not([type]), input[type="text"]) { background-color: var(--ground) }

.app > main {
  grid-area: main;
  position: relative;
  display: flex;
  flex-direction: column;
  min-width: 0;
  min-height: 0;
}

.theater { position: relative; flex: 1; min-height: 220px; overflow: hidden }

/* The caption sits over the top left of the scene, above the small things, where there's only sky. */
.caption {
  position: absolute;
  top: 14px;
  left: 14px;
  display: flex;
  flex-direction: column;
  gap: 10px;
  width: min(21rem, 36%);
  max-height: calc(100% - 180px);
  padding: 16px 18px;
  overflow: auto;
  overflow-wrap: anywhere;
  border: 1px solid var(--edge);
  border-radius: 14px;
  background: #10142ad9;
}

.caption > * { flex: none }
.caption :is(h2, p) { margin: 0 }
.caption h2 { font-size: 1.5rem; line-height: 1.15 }
.caption .muted, .caption .measure { color: #c4cbe2 }
.caption .eyebrow { color: var(--gold); font-size: 0.75rem; font-weight: 600; letter-spacing: 0.06em }
.caption .sentence { display: inline-block }
.caption strong { color: var(--gold); font-size: 1.15em }

.thumbnail { flex: none; width: 42px; height: 42px; padding: 5px; border-radius: 9px; background: #35457c }
dialog { width: min(38rem, 100% - 1rem); max-width: none; background: var(--panel) }
.confirm p { max-height: 45dvh; overflow: auto; overflow-wrap: anywhere }
.floating-panel [role="listbox"] { max-height: 18rem; overflow: auto }

/* While a dialog is open, the messages are moved into it, and have to clear its buttons. */
dialog .toasts { --toasts-inset: auto 1rem 7rem auto }

/* On a narrow or a short screen, everything is in one column that scrolls. */
@media (max-width: 960px), (max-height: 520px) {
  .app { grid-template: "top" "main" "side" 1fr / 100%; height: auto; min-height: 100dvh }
  .theater { flex: none; height: 46svh }

  .caption {
    position: static;
    order: 1;
    width: auto;
    max-height: none;
    border-inline: 0;
    border-radius: 0;
  }
}

/* These are the pens that the drawings in art/ share. */
.art { fill: currentColor; stroke-linecap: round; stroke-linejoin: round }
.art .shade { fill: #140c2e; opacity: 0.22 }
.art .shine { fill: white; opacity: 0.4 }
.art .ink { fill: #23243d }
.art .glass { fill: #d5efff }
.art .neutral { fill: #dfe3f0 }
.art .leaf { fill: #3f9e5c }
.art .wood { fill: #7d5438 }
.art .line { fill: none; stroke: currentColor }
.art .ink-line { fill: none; stroke: #23243d }
.art .pale-line { fill: none; stroke: white }
