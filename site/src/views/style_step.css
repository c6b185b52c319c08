.gallery { display: grid; grid-template-columns: repeat(3, minmax(0, 1fr)); gap: 8px }

button {
  position: relative;
  display: flex;
  flex-direction: column;
  align-items: stretch;
  gap: 0;
  padding: 0;
  overflow: hidden;
  border: 1px solid var(--border);
  border-radius: var(--radius);
  background: var(--card);
  text-align: center;
}

button:hover { border-color: var(--primary) }

button[aria-pressed="true"] {
  border-color: var(--primary);
  background: var(--chosen);
  box-shadow: 0 0 0 2px var(--primary);
}

/* The picture is cropped at the collar, to leave the room for the hair. */
canvas {
  width: 100%;
  height: auto;
  aspect-ratio: 1.16;
  object-fit: cover;
  object-position: top;
  background: radial-gradient(circle at 50% 40%, #f7f5ea, #c9dfda);
}

b { padding: 6px 2px; font-size: 0.92rem; line-height: 1.2 }

small {
  position: absolute;
  bottom: 34px;
  left: 5px;
  padding: 1px 7px;
  border-radius: 99px;
  background: #b5391f;
  color: white;
  font-size: 0.75rem;
  font-weight: 600;
}
