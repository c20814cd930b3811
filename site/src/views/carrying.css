.tag {
  position: fixed;
  z-index: 10;
  display: grid;
  width: max-content;
  max-width: 14rem;
  padding: 6px 12px;
  translate: -20% calc(-100% - 24px);
  border-radius: 10px;
  background: var(--gold);
  color: var(--ground);
  font-size: 0.8rem;
  pointer-events: none;
}
