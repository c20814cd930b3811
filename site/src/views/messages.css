.messages { display: contents }

.messages :global(.toasts) {
  --toasts-inset: auto 1rem 8px auto;

  /* A long pile scrolls within its room. The widget's own limit is an inline style. */
  max-height: calc(var(--room-height) - 8px) !important;
  overflow: auto;
}

.in-sky :global(.toasts) { --toasts-inset: var(--room-top) 1rem auto auto }
