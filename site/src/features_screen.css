.feature-card { --gap: 0.625rem; border-top: 4px solid var(--feature) }
.feature-card h3, .feature-card p { margin: 0; overflow-wrap: anywhere }
.limit { font-size: 1.625rem; font-weight: 650; letter-spacing: -0.02em }
.models { flex-grow: 1; font-size: 0.875rem }
