.quote { display: grid; min-height: 7rem; transition: opacity 150ms }
.stale { opacity: 0.5 }
.quote p { margin: 0 }

.answer, .waiting { display: grid; align-content: center; gap: 0.25rem; padding: 0.875rem 1rem; border-radius: var(--radius) }
.waiting { background: var(--muted); color: var(--muted-foreground) }
.fits { background: light-dark(#dff6e7, #143423) }
.misses { background: light-dark(#fff3d1, #3d3113) }

.headline { font-size: 1.75rem; font-weight: 650; letter-spacing: -0.02em; line-height: 1.2 }
.reason { font-size: 1.0625rem; font-weight: 650 }
.misses .row { margin-top: 0.375rem }
.misses button { border: 1px solid var(--input); background: var(--card) }
