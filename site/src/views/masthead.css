header {
  display: flex;
  grid-area: header;
  align-items: center;
  gap: 4px;
  padding: 14px 16px 6px 24px;
  color: var(--cream);
}

h1 {
  display: flex;
  align-items: center;
  gap: 10px;
  margin: 0 auto 0 0;
  font-size: 1.5rem;
  white-space: nowrap;
}

h1 :global(svg) { color: var(--brass) }

header button {
  border-color: transparent;
  background: none;
  box-shadow: none;
  color: inherit;
}

header button:hover { background: #fff2 }
