.day meter { width: 5rem }
.booked { font-variant-numeric: tabular-nums }
.day-off { margin: -0.25rem 0; padding-inline: 1.0625rem; color: var(--muted-foreground); font-size: 0.875rem }
