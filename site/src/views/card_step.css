.actions { display: flex; flex-wrap: wrap; gap: 6px }
.actions button { flex: 1; min-height: 42px; padding-inline: 8px; white-space: nowrap }

canvas {
  width: 100%;
  height: auto;
  border-radius: var(--radius);
  box-shadow: 0 0 0 1px var(--border), 0 8px 24px #0002;
}

@media (max-width: 56rem), (max-height: 32rem) {
  .actions button { font-size: 0.9rem }
  .actions :global(svg) { display: none }
}
