.limit-picture { display: flex; gap: 3px }
.limit-picture span { flex: 0 1 1.375rem; height: 2rem; border: 1px solid var(--input); border-radius: 4px }
.limit-picture .fitted { border-color: transparent; background: var(--feature, var(--primary)) }
