input {
  height: 54px;
  font: 600 1.5rem ui-monospace, Menlo, Consolas, "Liberation Mono", monospace;
  letter-spacing: 0.08em;
  text-align: center;
  text-transform: uppercase;
}
