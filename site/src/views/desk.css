.desk {
  display: flex;
  flex-direction: column;
  grid-area: desk;
  min-height: 0;
  background: var(--paper);
}

.steps { flex: none; gap: 0; padding: 0 20px }
.steps :global([role="tab"]) { flex: 1; min-height: 54px; padding: 0 4px; font-size: 1rem }
.scroller { position: relative; flex: 1; overflow-y: auto }

.step {
  display: grid;
  grid-template-columns: minmax(0, 1fr);
  gap: 14px;
  padding: 20px 28px;
}

.step :global(h2) { font-family: var(--font-heading); font-size: 1.6rem }

footer {
  display: flex;
  align-items: center;
  justify-content: space-between;
  gap: 12px;
  min-height: 66px;
  padding: 8px 28px;
  border-top: 1px solid var(--border);
}

footer p { margin: 0; line-height: 1.2 }
footer button { flex: none; min-height: 42px; padding-inline: 18px }

@media (max-width: 56rem), (max-height: 32rem) {
  .steps { padding: 0 6px }
  .steps :global([role="tab"]) { min-height: 44px; font-size: 0.95rem }
  .step { gap: 12px; padding: 14px 16px }
  .step :global(h2) { font-size: 1.25rem }
  footer { min-height: 54px; padding: 6px 16px; font-size: 0.9rem }
}
