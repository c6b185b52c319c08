.verdict {
  display: flex;
  align-items: center;
  gap: 8px;
  margin: 0;
  color: light-dark(#17683f, #7fd9a5);
  font-weight: 600;
  line-height: 1.2;
}

.verdict.must-wait { color: var(--coral) }
