.whales { display: grid; gap: 6px; margin: 0; padding: 0; list-style: none; }

li {
  display: grid;
  grid-template-columns: 1fr auto;
  gap: 3px 8px;
  align-items: start;
  margin: 0;
  padding: 8px 12px 9px;
  background: var(--raised);
  border-left: 3px solid var(--tint);
  border-radius: 8px;
}

h3 { margin: 0; font: 600 1.08rem/1.15 var(--font-heading); color: var(--tint); }
h3 small { font: italic 400 0.85rem var(--font-heading); color: var(--faint); }
p { margin: 0; }
.nature { font-size: 0.74rem; color: var(--faint); }
.doing { grid-column: 1 / -1; font-size: 0.84rem; line-height: 1.3; }

.gauges { grid-column: 1 / -1; display: grid; grid-template-columns: 1fr 1fr 1.1fr; gap: 14px; }
.gauge { display: flex; gap: 6px; align-items: center; font-size: 0.72rem; color: var(--faint); }
[role="meter"] { position: relative; flex: 1; height: 5px; background: #ffffff1a; border-radius: 3px; }
.level { height: 100%; background: #9fc3d8; border-radius: 3px; transition: width 300ms linear; }
.pressing .level { background: var(--alone); }
.notch { position: absolute; top: -2px; width: 2px; height: 9px; background: #ffffff80; }

@media (max-width: 480px) {
  li { grid-template-columns: 1fr; gap: 6px; }
  .gauges { gap: 8px; }
}
