.length { display: grid }

.heading {
  display: flex;
  align-items: baseline;
  justify-content: space-between;
  font-weight: 600;
}

.heading strong { color: var(--primary-text); font-size: 1.15rem }
.hint { min-height: 1.4em; margin: 0; color: var(--muted-foreground); font-size: 0.9rem }

input[type="range"] {
  --thumb: 24px;
  --filled-to: calc(var(--thumb) / 2 + (100% - var(--thumb)) * var(--filled));
  --available-to: 100%;
  width: 100%;
  height: 34px;
  margin: 0;
  appearance: none;
  background:
    linear-gradient(90deg, var(--primary) var(--filled-to), var(--track) 0 var(--available-to), #0000 0),
    repeating-linear-gradient(-55deg, var(--hatching) 0 3px, #0000 3px 7px);
  background-position: center;
  background-repeat: no-repeat;
  background-size: 100% 8px;
  cursor: pointer;
}

input[type="range"].has-limit {
  --available-to: calc(var(--thumb) / 2 + (100% - var(--thumb)) * var(--available));
}

input[type="range"]::-webkit-slider-runnable-track { height: var(--thumb); background: none }
input[type="range"]::-moz-range-track { background: none }

input[type="range"]::-webkit-slider-thumb {
  width: var(--thumb);
  height: var(--thumb);
  margin: 0;
  border: 3px solid var(--primary);
  border-radius: 50%;
  appearance: none;
  background: white;
}

input[type="range"]::-moz-range-thumb {
  box-sizing: border-box;
  width: var(--thumb);
  height: var(--thumb);
  border: 3px solid var(--primary);
  border-radius: 50%;
  background: white;
}

fieldset { display: block; min-width: 0; margin: 0; padding: 0; border: 0 }
legend { margin-bottom: 8px; padding: 0; font-size: 1rem; font-weight: 600 }
.choices { display: grid; grid-auto-columns: minmax(0, 1fr); grid-auto-flow: column; gap: 6px }

.choices label {
  position: relative;
  display: flex;
  flex-direction: column;
  align-items: center;
  justify-content: center;
  gap: 4px;
  min-height: 42px;
  padding: 6px 4px;
  border: 1px solid var(--border);
  border-radius: var(--radius);
  background: var(--card);
  font-size: 0.92rem;
  line-height: 1.15;
  text-align: center;
}

/* The radio button covers its label unseen, so it's still what's pressed and focused. */
.choices input {
  position: absolute;
  inset: 0;
  width: 100%;
  height: 100%;
  margin: 0;
  opacity: 0;
  cursor: pointer;
}

.choices label:hover { border-color: var(--primary) }
.choices label:has(:focus-visible) { outline: 2px solid var(--ring); outline-offset: 2px }

.choices label:has(:checked) {
  border-color: var(--primary);
  background: var(--chosen);
  box-shadow: inset 0 0 0 1px var(--primary);
  font-weight: 600;
}

.swatch { width: 26px; height: 26px; border-radius: 50%; box-shadow: 0 0 0 1px #8886 }

@media (max-width: 56rem), (max-height: 32rem) {
  .choices { gap: 4px }
  .choices label { padding-inline: 2px; font-size: 0.85rem }
}
