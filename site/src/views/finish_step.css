.services { display: grid; gap: 6px }

label {
  display: flex;
  align-items: center;
  gap: 14px;
  padding: 9px 14px;
  border: 1px solid var(--border);
  border-radius: var(--radius);
  background: var(--card);
  cursor: pointer;
}

label:hover { border-color: var(--primary) }
label:has(:checked) { border-color: var(--primary); background: var(--chosen) }
label :global(svg) { flex: none; width: 24px; height: 24px; color: var(--primary-text) }
span { display: grid; flex: 1; line-height: 1.3 }
small { color: var(--muted-foreground); font-weight: normal }
