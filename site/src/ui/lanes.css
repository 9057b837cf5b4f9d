.panel { justify-content: space-between; }

.lane {
  display: grid;
  grid-template-columns: 8rem minmax(0, 1fr) 10.6rem;
  gap: 0 0.75rem;
  padding-top: 6px;
  border-bottom: 1px solid var(--border);
}

.axis { padding: 0 0 0.3rem; color: var(--muted-foreground); font-size: 0.75rem; white-space: nowrap; }
.axis .track, .bay-title { text-align: center; }

.site { display: flex; flex-direction: column; justify-content: center; line-height: 1.3; }
.site small { color: var(--muted-foreground); font-size: 0.75rem; }

.track { display: grid; grid-auto-flow: column; grid-auto-columns: minmax(0, 1fr); }

.day, .bay {
  position: relative;
  display: flex;
  flex-wrap: wrap-reverse;
  align-content: flex-start;
  gap: 3px;
  min-height: 60px;
  padding-block: 5px;
}
.day { justify-content: center; gap: 2px; padding-inline: 2px; }
.bay { padding-inline: 8px; border-radius: 6px 6px 0 0; }
.past-cutoff, .bay { background: color-mix(in srgb, var(--call-text) 6%, transparent); }
.cutoff::before { content: ""; position: absolute; inset: 0 auto 0 -1px; border-left: 2px dashed var(--call-text); }

.bar {
  position: absolute;
  inset: auto 1px 0;
  border-radius: 4px 4px 0 0;
  background: color-mix(in srgb, var(--foreground) 12%, transparent);
  transition: height 0.4s;
}

.mark {
  z-index: 1;
  width: 14px;
  min-width: 0;
  height: 14px;
  min-height: 0;
  padding: 0;
  border: 2px solid var(--tone);
  border-radius: 3px;
  background: var(--tone);
  cursor: pointer;
  transition: scale 0.1s;
}
.day .mark { width: 12px; height: 12px; }
.mark.wait { border-radius: 50%; }
.mark.hollow { background: var(--card); }
.mark:hover { scale: 1.35; }
.more { z-index: 1; font-size: 0.7rem; font-weight: 600; line-height: 14px; }
.key.hollow::before { background: none; box-shadow: inset 0 0 0 1.5px var(--tone); }

@media (prefers-reduced-motion: no-preference) {
  .day .mark { animation: step-right 0.45s ease-out; }
}
@keyframes step-right { from { translate: -3.4vw 0; opacity: 0.3; } }

@media (max-width: 800px) {
  .lane { grid-template-columns: minmax(0, 1fr); gap: 0.25rem; }
  .site { flex-direction: row; align-items: baseline; justify-content: start; gap: 0.7rem; }
  .bay-title, .bay:not(:has(.mark)) { display: none; }
  .bay { flex-wrap: wrap; min-height: 0; }
  .bay::before { content: "Mismatches:"; font-size: 0.72rem; line-height: 14px; }
}
