input {
  height: 54px;
  font: 600 min(1.5rem, 6vw) ui-monospace, Menlo, Consolas, "Liberation Mono", monospace;
  letter-spacing: 0.08em;
  text-align: center;
  text-transform: uppercase;
}
