.loss-notice {
  display: flex;
  align-items: start;
  gap: 8px;
  margin-bottom: 12px;

  p { flex: 1; }
}
