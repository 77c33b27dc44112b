.help { width: min(40rem, 100% - 24px); max-width: none; padding-bottom: 0; scroll-padding-bottom: 64px; }
h2 { margin: 0; font: 500 1.4rem var(--font-heading); outline: none; }
p { margin: 12px 0; font-size: 0.88rem; line-height: 1.45; color: #d5e4ed; }
b { font: 600 1rem var(--font-heading); color: #8fd8f0; }
.help :global(dl) { font-size: 0.82rem; }

/* The way out stays in view, and the text scrolls behind it. */
footer { position: sticky; bottom: 0; padding: 12px 0 16px; background: var(--raised); border-top: 1px solid var(--line); }
