@import "stet/look";

@palette { color: #4fb6d8 }

:root {
  --font-heading: "Iowan Old Style", "Palatino Linotype", Palatino, Georgia, "Liberation Serif", serif;
  --abyss: #050f1c;
  --panel: #0a1a2b;
  --raised: #10253a;
  --glass: #06182acc;
  --line: #ffffff24;
  --faint: #94aec2;
  --alone: #ff7262;
  --frightened: #ffe94d;
}

body { background: var(--abyss); }
dialog { background: var(--raised); }

main { display: grid; grid-template-columns: minmax(0, 1fr) 520px; height: 100dvh; color: #e8f1f6; }

.stage { position: relative; container-type: inline-size; overflow: hidden; }

/* The controls hang from the top right corner, so neither the clock nor the status can move them. */
.stage > header {
  position: absolute;
  inset: 12px 12px auto;
  display: flex;
  gap: 6px;
  align-items: flex-start;
  justify-content: space-between;
}

@container (width < 620px) {
  .stage > header { flex-direction: column-reverse; align-items: flex-end; }
}

.company {
  margin: 2px 0 0;
  padding: 8px 16px;
  font: 1.05rem var(--font-heading);
  background: var(--glass);
  border-radius: 999px;
  transition: background 300ms;
}

.company.frightened { color: var(--abyss); background: var(--frightened); }
.company.alone { color: var(--abyss); background: var(--alone); }

@media (max-width: 1000px) {
  main { display: block; height: auto; }
  .stage { height: 76dvh; min-height: 440px; }
}
