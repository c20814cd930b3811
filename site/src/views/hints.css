section { display: grid; gap: 10px; margin-top: auto; padding: 20px 6px 0; color: #b4bdd8; font-size: 0.82rem }
p { display: flex; gap: 10px; margin: 0 }
p :global(svg) { flex: none; margin-top: 3px; color: var(--gold) }
details { border: 0 }
