svg { width: 100%; max-width: 30rem; height: auto; margin: auto; }
text { fill: var(--muted-foreground); font-size: 11px; }
line { stroke: var(--border); }
polygon { fill: color-mix(in srgb, var(--tone) 65%, var(--card)); }
polyline { fill: none; stroke: var(--foreground); stroke-width: 1.5; stroke-dasharray: 4 3; }
.legend { column-gap: 0.9rem; }
.yardstick::before {
  content: "";
  display: inline-block;
  width: 1.1em;
  margin-inline-end: 0.4em;
  border-top: 2px dashed var(--foreground);
  vertical-align: middle;
}
