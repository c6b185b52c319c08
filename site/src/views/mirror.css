.mirror {
  position: relative;
  width: min(100cqw - 16px, 92cqh - 16px, 44rem);
  aspect-ratio: 0.92;
}

.glass {
  position: absolute;
  inset: 0;
  overflow: hidden;
  border-radius: 50% 50% 18px 18px / 42% 42% 18px 18px;
  background:
    linear-gradient(115deg, transparent 18%, #fff5 24%, transparent 34%),
    radial-gradient(circle at 50% 38%, #f7f5ea, #d5e6e0 55%, #9fc4c2);
  box-shadow: 0 0 0 2px #8a6a2a, 0 0 0 6px var(--brass), 0 0 0 8px #6f5420, 0 24px 50px #0007;
  cursor: grab;
  touch-action: none;
  user-select: none;
}

.glass:active { cursor: grabbing }
.glass:focus-visible { outline: 3px solid var(--cream); outline-offset: 10px }

canvas {
  position: absolute;
  bottom: 0;
  left: 50%;
  width: auto;
  max-width: none;
  height: 100%;
  translate: -50%;
}

.no-picture {
  position: absolute;
  inset: 35% 12% auto;
  color: var(--wall);
  text-align: center;
}

.turns {
  position: absolute;
  bottom: 10px;
  left: 50%;
  display: flex;
  padding: 3px;
  border-radius: 99px;
  background: #082f36e0;
  translate: -50%;
}

.turns button {
  min-height: 32px;
  padding: 0 12px;
  border: 0;
  border-radius: 99px;
  background: none;
  box-shadow: none;
  color: var(--cream);
}

.turns button:hover,
.turns button[aria-pressed="true"] { background: #fff2 }

@container (max-height: 22rem) {
  .turns { bottom: 4px; padding: 1px }
  .turns button { min-height: 28px; padding: 0 7px; font-size: 0.8rem }
  .no-picture { inset: 18% 12% auto; font-size: 0.8rem }
}
