/* The text and the preview each scroll by themselves, so that the buttons stay in sight. */
form { display: flex; flex-direction: column; gap: 10px; max-width: none; height: max(28rem, 100dvh - 6rem) }
form > * { flex: none; margin: 0 }
footer { position: sticky; bottom: 0; background: var(--panel); box-shadow: 0 2rem var(--panel) }

header { display: flex; align-items: center; justify-content: space-between }
h2 { margin: 0; font-size: 1.4rem }

textarea { field-sizing: fixed; width: 100%; height: 20dvh; min-height: 4rem; resize: none; background-color: var(--ground) }

.menus { display: grid; grid-template-columns: 2fr 3fr; gap: 10px }
.menus select { width: 100%; min-width: 0 }

ol { flex: 1; min-height: 0; padding: 4px 8px; overflow: auto; border-radius: 12px; background: var(--ground); list-style: none }
li { display: flex; align-items: center; gap: 10px; margin: 0; padding: 3px 0 }
li > span:last-child { min-width: 0 }
li :global(.thumbnail) { width: 36px; height: 36px }

b { display: block; overflow: hidden; font-weight: 600; text-overflow: ellipsis; white-space: nowrap }
small { display: block; color: #b4bdd8; overflow-wrap: anywhere }
.sign { flex: none; width: 36px; color: #b4bdd8; text-align: center }
.refused { color: #ff9d94 }
p { font-size: 0.9rem }

@media (max-width: 400px) {
  form { margin-inline: -12px }
  .menus { grid-template-columns: 7.2rem 1fr; gap: 6px }
}
