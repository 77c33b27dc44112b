.plan { --names: 52px; --tint: #cfe3ee; display: grid; gap: 2px; }

.hours, .track { display: grid; grid-template-columns: repeat(8, minmax(0, 1fr)); }
.hours { margin-left: var(--names); font-size: 0.68rem; line-height: 1.2; color: var(--faint); }

.lane { display: grid; grid-template-columns: var(--names) 1fr; align-items: center; }
b { font: 600 0.92rem var(--font-heading); color: var(--tint); }

.track { position: relative; height: 31px; background: var(--raised); }
.track.calf { height: 28px; background: none; }

/* This line marks the present minute. */
.track::after {
  content: "";
  position: absolute;
  inset: -1px auto -1px var(--now);
  border-left: 1.5px solid white;
  pointer-events: none;
}

.expected, .so-far { position: absolute; inset: 3px 0 7px; }
.expected { opacity: 0.62; }
.so-far { pointer-events: none; }

/* The band reaches over the gaps between the rows, so that it's one column. */
.visit { position: absolute; inset-block: -1px; }
.visit, .of-visit { background: black; border-inline: 1px dotted white; }
.fright { position: absolute; bottom: 0; min-width: 2px; height: 5px; }
.fright, .of-fright { background: var(--frightened); }

.track > svg {
  position: absolute;
  width: 100%;
  height: 100%;
  clip-path: inset(0 0 0 var(--now));
}

.dives { fill: var(--tint); opacity: 0.3; }
.naps { fill: white; opacity: 0.5; }

.track button {
  position: relative;
  display: flex;
  gap: 1px;
  align-items: center;
  justify-content: center;
  height: 100%;
  min-height: 0;
  padding: 0;
  border-left: 1px solid #ffffff1c;
  border-radius: 0;
  cursor: pointer;
}

.track button:hover:enabled { background: #ffffff1a; }
.track button:disabled { background: #050f1c66; opacity: 1; cursor: default; }
.track button:disabled .mark { opacity: 0.65; }

.mark { display: grid; place-items: center; width: 21px; height: 21px; color: var(--tint); border-radius: 50%; }
.mark :global(svg) { width: 12px; height: 12px; stroke-width: 2.6; }
.suggested { color: var(--abyss); background: var(--tint); }
.tried { background: var(--glass); border: 1px dashed var(--tint); }
.habit { background: var(--abyss); border: 2px solid var(--tint); border-radius: 5px; }

footer { display: grid; gap: 2px; margin-top: 4px; }
p { margin: 0; }
.forecast, .orcas { font-size: 0.84rem; color: #8fe8bf; }
.forecast.lonely { color: #ffa99e; }
.orcas.frightening { color: var(--frightened); }
.key { display: flex; gap: 5px; align-items: center; justify-content: end; font-size: 0.72rem; color: var(--faint); }
.key .mark { width: 11px; height: 11px; margin-left: 6px; }
.key .habit { border-radius: 3px; }
.key .of-visit { border-radius: 0; }
.key .of-fright { height: 5px; border-radius: 0; }
.key .hint { min-height: 0; margin-right: auto; font-size: inherit; }

@media (max-width: 480px) {
  .track { height: 38px; }
  .track .mark:not(:only-child) { width: 17px; height: 17px; }
}
