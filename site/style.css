@import "stet/look";

@palette { color: #ffc94d; gray: cool }

:root {
  --gold: #ffc94d;
  --ground: #10142a;
}

.app { display: grid; height: 100dvh }
.app > main { display: grid; min-width: 0; min-height: 0 }
.theater { position: relative; overflow: hidden }

/* These are the pens that the drawings in art/ share. */
.art { fill: currentColor; stroke-linecap: round; stroke-linejoin: round }
