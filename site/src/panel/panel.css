.panel { padding: 6px 16px 14px; overflow-y: auto; background: var(--panel); border-left: 1px solid #ffffff12; }

header { display: flex; flex-wrap: wrap; gap: 0 10px; align-items: center; }
h1 { margin: 0 auto 0 0; font: italic 500 1.3rem var(--font-heading); letter-spacing: 0; }

.sheet { display: grid; grid-template-columns: minmax(0, 1fr); gap: 10px; margin: 0; padding: 10px 0 0; }

@media (max-width: 1000px) {
  .panel { padding: 10px 12px 24px; border: 0; }
}

@media (max-width: 480px) {
  header { gap: 0 4px; }
  h1 { flex: 1; font-size: 1.05rem; line-height: 1.1; }
}
