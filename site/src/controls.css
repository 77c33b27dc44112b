.controls {
  display: flex;
  flex: none;
  gap: 2px;
  align-items: center;
  padding: 4px 4px 4px 14px;
  background: var(--glass);
  border-radius: 999px;
  backdrop-filter: blur(8px);
}

.clock { display: flex; gap: 10px; align-items: baseline; margin: 0 6px 0 0; white-space: nowrap; }
.clock span { font-size: 0.8rem; color: #c5d8e4; }
time { font-weight: 600; font-variant-numeric: tabular-nums; }

@container (width < 350px) {
  .clock { flex-direction: column; gap: 0; line-height: 1; }
}

button {
  width: 34px;
  min-width: 0;
  height: 32px;
  min-height: 0;
  padding: 0;
  font-size: 0.8rem;
  background: none;
  border: 0;
  border-radius: 999px;
  box-shadow: none;
}

button:hover { background: #ffffff1f; }
button[aria-pressed="true"] { background: #ffffff30; }
