.day { --gap: 0.5rem; padding: 0.875rem 1rem }
.day h2 { margin: 0; font-size: 1rem }
.day .row { --gap: 0.625rem }
.day meter { width: 5rem }
.booked { font-size: 0.875rem; font-variant-numeric: tabular-nums }
.day-off { margin: -0.25rem 0; padding-inline: 1.0625rem; color: var(--muted-foreground); font-size: 0.875rem }
