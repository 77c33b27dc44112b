section { display: grid; gap: 6px; }
p { margin: 0; font: 0.95rem/1.3 var(--font-heading); }
.shares { display: flex; height: 8px; overflow: hidden; background: var(--raised); border-radius: 4px; }

ul { display: grid; grid-auto-flow: column; grid-auto-columns: 1fr; margin: 0; padding: 0; list-style: none; }
li { margin: 0; font-size: 0.72rem; line-height: 1.3; color: var(--faint); font-variant-numeric: tabular-nums; }
li span { display: block; font-weight: 600; }

@media (max-width: 480px) {
  ul { grid-auto-flow: row; grid-template-columns: repeat(3, 1fr); gap: 6px; }
}
