#stage {
  position: absolute;
  inset: 0;
  width: 100%;
  height: 100%;
  touch-action: none;
  user-select: none;
}

/* A thing fades a little to let the copies that are laid along it stand out. */
.thing { transition: opacity 0.4s }
.spanned { opacity: 0.7 }
.lifted { opacity: 0.25 }
.target { fill: var(--gold); fill-opacity: 0.22 }
.over-thing { cursor: grab }
