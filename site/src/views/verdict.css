.verdict {
  display: flex;
  align-items: center;
  gap: 8px;
  margin: 0;
  color: var(--green);
  font-weight: 600;
  line-height: 1.2;
}

.verdict.must-wait { color: var(--coral) }
