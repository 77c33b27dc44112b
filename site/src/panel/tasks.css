.suggest { display: flex; gap: 4px; }

button {
  flex: 1 1 auto;
  gap: 4px;
  padding-inline: 8px;
  font-size: 0.78rem;
  background: #ffffff0d;
  border: 1px solid var(--line);
}

button :global(svg) { width: 13px; height: 13px; }
button:hover { border-color: var(--tint); }
button[aria-pressed="true"] { color: var(--abyss); background: var(--tint); border-color: var(--tint); }
