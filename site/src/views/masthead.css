header {
  display: flex;
  grid-area: header;
  align-items: center;
  gap: 4px;
  padding: 14px 16px 6px 24px;
  color: var(--cream);
}

h1 {
  display: flex;
  align-items: center;
  gap: 10px;
  margin: 0 auto 0 0;
  font-size: 1.5rem;
  white-space: nowrap;
}

h1 :global(svg) { color: var(--brass) }

header button {
  border-color: transparent;
  background: none;
  box-shadow: none;
  color: inherit;
}

header button:hover { background: #fff2 }

/* Where there's little room, the lesser buttons keep only their icons. */
@media (max-width: 76rem) {
  .terse span { position: absolute; width: 1px; height: 1px; overflow: hidden; clip-path: inset(50%) }
}

@media (max-width: 60rem), (max-height: 32rem) {
  header { gap: 0; padding: 4px 4px 2px 12px }
  h1 { gap: 6px; font-size: 1.1rem }
  header button { min-width: 0; padding-inline: 8px; font-size: 0.9rem; white-space: nowrap }
  header button:not(.terse) :global(svg) { display: none }
}
