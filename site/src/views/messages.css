.messages { display: contents }

.messages :global(.toasts) {
  --toasts-inset: auto 1rem 8px auto;

  /* A long pile scrolls within its room. The widget's own limit is an inline style. */
  max-height: calc(var(--room-height) - 8px) !important;
  overflow: auto;
}

.in-sky :global(.toasts) { --toasts-inset: var(--room-top) 1rem auto auto }

/* The pile would cut off a shadow. */
.messages :global(.toast) { box-shadow: inset 0 0 0 1px var(--edge) }
