.feature-card { --gap: 0.625rem; border-top: 4px solid var(--feature) }
.feature-card h3, .feature-card p { margin: 0; overflow-wrap: anywhere }
.limit { font-size: 1.625rem; font-weight: 650; letter-spacing: -0.02em }

.limit-picture { display: flex; gap: 3px }
.limit-picture span { flex: 0 1 1.375rem; height: 2rem; border: 1px solid var(--input); border-radius: 4px }
.limit-picture .fitted { border-color: transparent; background: var(--feature, var(--primary)) }
