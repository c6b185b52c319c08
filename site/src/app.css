main {
  display: grid;
  grid-template: "header desk" auto "stage desk" minmax(0, 1fr) / minmax(0, 1fr) minmax(26rem, 33rem);
  height: 100dvh;
  min-height: 36rem;
  background: url(/tile.svg) var(--wall);
}

header {
  display: flex;
  grid-area: header;
  align-items: center;
  gap: 4px;
  padding: 14px 16px 6px 24px;
  color: var(--cream);
}

h1 {
  display: flex;
  align-items: center;
  gap: 10px;
  margin: 0 auto 0 0;
  font-size: 1.5rem;
  white-space: nowrap;
}

h1 :global(svg) { color: var(--brass) }

header button {
  border-color: transparent;
  background: none;
  box-shadow: none;
  color: inherit;
}

header button:hover { background: #fff2 }

.stage {
  display: grid;
  grid-area: stage;
  grid-template: minmax(0, 1fr) auto / minmax(0, 1fr);
  justify-items: center;
  gap: 14px;
  padding: 14px 24px 18px;
  color: var(--cream);
}

.wall {
  display: flex;
  justify-content: center;
  width: 100%;
  padding: 0 8px 8px;
}
