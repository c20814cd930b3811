header {
  grid-area: top;
  display: flex;
  flex-wrap: wrap;
  align-items: center;
  gap: 8px;
  padding: 10px 16px;
  border-bottom: 1px solid var(--edge);
}

h1 {
  display: flex;
  align-items: center;
  gap: 10px;
  margin: 0 auto 0 0;
  font-size: 1.4rem;
}

h1 :global(svg) { color: var(--gold) }
select { width: auto }

@media (max-width: 600px) {
  h1 { width: 100%; font-size: 1.2rem }
  select { flex: 1; min-width: 0 }
}
