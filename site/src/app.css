main {
  display: grid;
  grid-template: "header desk" auto "stage desk" minmax(0, 1fr) / minmax(0, 1fr) minmax(26rem, 33rem);
  height: 100dvh;
  min-height: 36rem;
  background: url(/tile.svg) var(--wall);
}

.stage {
  display: grid;
  grid-area: stage;
  grid-template: minmax(0, 1fr) auto / minmax(0, 1fr);
  justify-items: center;
  gap: 14px;
  padding: 14px 24px 18px;
  color: var(--cream);
}

.wall {
  display: flex;
  justify-content: center;
  width: 100%;
  padding: 0 8px 8px;
}
