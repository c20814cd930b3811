aside {
  grid-area: side;
  display: flex;
  flex-direction: column;
  gap: 10px;
  min-width: 0;
  min-height: 0;
  padding: 12px;
  border-right: 1px solid var(--edge);
}

.listing {
  flex: 1;
  display: flex;
  flex-direction: column;
  min-height: 0;
  margin: 0;
  padding: 2px;
  overflow: auto;
}

ol { margin: 0; padding: 0; list-style: none; outline: none }

li { display: flex; align-items: center; margin: 0; border-radius: 10px }
li:hover { background: #ffffff0a }
li.current { background: #ffffff17 }
li.target { outline: 2px solid var(--gold) }

.visit {
  flex: 1;
  display: flex;
  align-items: center;
  justify-content: start;
  gap: 10px;
  min-width: 0;
  padding: 7px;
  text-align: start;
  white-space: normal;
  overflow-wrap: anywhere;
}

b { font-weight: 600 }
.ours b { color: var(--gold) }
small { display: block; color: #b4bdd8 }

/* A finger drags a row by its picture, and scrolls the list by anything else. */
.visit :global(.thumbnail) { cursor: grab; touch-action: none }

.adding { flex: none; display: flex; gap: 8px }
.adding button { flex: 1; min-height: 40px; padding-inline: 8px; border: 1px solid var(--gold); background: #ffc94d14; color: var(--gold) }
.sparse { padding-top: 10px; border-top: 1px solid var(--edge); color: #b4bdd8; font-size: 0.82rem }

@media (max-width: 960px), (max-height: 520px) {
  .listing { flex: auto; max-height: 60svh }
}
