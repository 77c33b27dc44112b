section { display: grid; gap: 6px; }
h2 { margin: 6px 0 0; font: 500 1.1rem var(--font-heading); }
ol { display: grid; gap: 6px; margin: 0; padding: 0; list-style: none; }
li { display: grid; gap: 6px; margin: 0; padding: 10px 12px; background: var(--raised); border-radius: 8px; }
p { margin: 0; font-size: 0.86rem; color: #c5d8e4; }
section > p { color: var(--faint); }
b { margin-right: 4px; font: 600 1rem var(--font-heading); color: white; }
details { padding: 0; border: 0; }
summary { padding: 4px 0; font-size: 0.86rem; }
details li { padding: 4px 0; }
