.blends {
  display: grid;
  gap: 8px;
  padding: 12px 14px 14px;
  border-radius: var(--radius);
  background: var(--inset);
}

header { display: flex; align-items: baseline; justify-content: space-between; gap: 12px }
h3 { font: 600 1rem var(--font-sans) }
h4 { margin-bottom: 4px; color: var(--muted-foreground); font: 0.85rem var(--font-sans) }
p { font-size: 0.9rem }
ol { display: flex; flex-wrap: wrap; gap: 2px; margin: 0; padding: 0; list-style: none }

/* Each step has a strip that's as dark as hair of its length. */
li {
  display: grid;
  flex: 1;
  margin: 0;
  padding-top: 4px;
  border-top: 10px solid color-mix(in srgb, #3d2a20 calc(var(--depth) * 100%), #ecc9ab);
  line-height: 1.2;
  text-align: center;
  white-space: nowrap;
}

li b { font-size: 0.9rem }
li small { font-size: 0.7rem }
.guards { display: grid; grid-template-columns: 1fr 1fr; gap: 12px; margin-block: 16px }
