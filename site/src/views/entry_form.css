form { display: grid; gap: 14px; max-width: none }
h2 { margin: 0; font-size: 1.4rem }

.fields { display: grid; grid-template-columns: 5fr 3fr 4fr; gap: 10px }
.fields :is(input, select) { width: 100%; min-width: 0 }

.shapes { display: grid; grid-template-columns: repeat(12, 1fr); gap: 5px }
.shapes :global(.thumbnail) { width: 100%; height: auto; aspect-ratio: 1 }
.colors { display: flex; flex-wrap: wrap; gap: 8px }
.colors .choice { width: 26px; height: 26px; border-radius: 50% }

/* Each radio button covers its picture, unseen, so that it still takes clicks and the arrow keys. */
.choice { position: relative; display: flex; min-height: 0; border-radius: 9px }
.choice input { position: absolute; inset: 0; width: 100%; height: 100%; margin: 0; opacity: 0; cursor: pointer }
.choice:has(:checked) { outline: 2px solid var(--gold); outline-offset: 1px }
.choice:has(:focus-visible) { outline: 3px solid white }

@media (max-width: 600px) {
  .fields { grid-template-columns: 1fr 1fr }
  .fields > :first-child { grid-column: span 2 }
  .shapes { grid-template-columns: repeat(8, 1fr) }
}
