.picked {
  position: absolute;
  inset: auto 0 12px;
  display: grid;
  gap: 6px;
  width: min(400px, 100% - 24px);
  margin-inline: auto;
  padding: 8px 12px 10px;
  background: var(--glass);
  border: 1px solid var(--tint);
  border-radius: 12px;
}

p { margin: 0 24px 0 0; font-size: 0.84rem; }
b { margin-right: 2px; font: 600 1.05rem var(--font-heading); color: var(--tint); }
.close { position: absolute; top: 3px; right: 3px; }
