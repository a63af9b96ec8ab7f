.track, .key {
  --ordinary: #8fa3f5;
  --rest: #5fd6bd;
  --special: #f4c65f;
  --regular: #d9a2fa;
  --night: #090b22;
  --alarm: #ff6473;
}

[data-day="ordinary"] { --tone: var(--ordinary) }
[data-day="ordinary"][data-rest="true"] { --tone: var(--rest) }
[data-day="special"] { --tone: var(--special) }
[data-day="regular"], [data-day="double"] { --tone: var(--regular) }

.track { position: relative; min-height: 2.6rem; background: #ffffff0a }
.track > * { position: absolute; top: 0; bottom: 0 }

.night { background: var(--night) }
.holiday { background: color-mix(in srgb, var(--tone) 17%, transparent) }
.midnight { border-left: 1px solid #ffffff8c; pointer-events: none }
.rostered { border: 1px dashed #ffffff6b; border-radius: 5px }
.track > .rostered { top: calc(50% - 0.72rem); bottom: calc(50% - 0.72rem) }

.bar { background-color: var(--tone); border-radius: 3px; color: #11132e }

/* A holiday that falls on a rest day has the rest day's color along its top. */
.bar[data-rest="true"] { box-shadow: inset 0 4px var(--rest) }

.bar[data-overtime="true"] {
  background-image: repeating-linear-gradient(-45deg, #ffffffa6 0 3px, transparent 3px 7px);
}

.track > .bar {
  top: calc(50% - 0.72rem);
  bottom: calc(50% - 0.72rem);
  display: grid;
  place-items: center;
  container-type: inline-size;
  outline: 1px solid #11132e;
  outline-offset: -0.5px;
  font-size: 0.7rem;
  font-weight: 600;
  line-height: 1;
}

@container (max-width: 2.7rem) { .bar span { display: none } }

.underpaid { background: var(--alarm); border-radius: 2px; box-shadow: 0 0 9px 1px var(--alarm) }
.track > .underpaid { top: calc(50% + 0.85rem); bottom: auto; height: 4px; z-index: 1 }

.scale { position: relative; height: 1.6rem; font-size: 0.75rem; color: var(--muted-foreground) }
.scale span { position: absolute; translate: -50% }
.scale .at-midnight { color: white; font-weight: 600 }

.key {
  display: flex;
  flex-wrap: wrap;
  gap: 0.3rem 1.1rem;
  margin: 0;
  padding: 0;
  list-style: none;
  font-size: 0.78rem;
  color: var(--muted-foreground);
}

.key li { display: flex; align-items: center; gap: 0.4rem; margin: 0 }
.key i { width: 1.1rem; height: 0.75rem }
.key .night { outline: 1px solid #ffffff30; border-radius: 3px }
.key .underpaid { height: 4px }
