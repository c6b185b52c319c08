main {
  display: grid;
  grid-template: "header desk" auto "stage desk" minmax(0, 1fr) / minmax(0, 1fr) minmax(26rem, 33rem);
  height: 100dvh;
  min-height: 36rem;
  background: url(/tile.svg) var(--wall);
}

.stage {
  display: grid;
  grid-area: stage;
  grid-template: minmax(0, 1fr) auto / minmax(0, 1fr);
  justify-items: center;
  gap: 14px;
  padding: 14px 24px 18px;
  color: var(--cream);
}

.wall {
  display: grid;
  place-items: center;
  width: 100%;
  container-type: size;
}

/* On an upright phone or tablet, the mirror stays above the controls that change it. */
@media (max-width: 56rem) and (orientation: portrait) {
  main {
    grid-template: "header" auto "stage" auto "desk" minmax(0, 1fr) / minmax(0, 1fr);
    min-height: 34rem;
  }

  .stage {
    grid-template: 30dvh auto / minmax(0, 5fr) minmax(0, 3fr);
    gap: 2px 10px;
    padding: 2px 12px 6px;
  }

  /* The card has pictures of its own, and the barber needs the whole screen to read it. */
  .shows-card .stage { display: none }
}

@media (max-width: 56rem) and (orientation: landscape), (max-height: 32rem) {
  main { grid-template-columns: minmax(0, 1fr) minmax(0, 1fr); min-height: 20rem }

  .stage {
    grid-template: minmax(0, 1fr) auto / minmax(0, 5fr) minmax(0, 3fr);
    gap: 2px 10px;
    padding: 2px 12px 6px;
  }
}
