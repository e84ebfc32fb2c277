.order-form { display: grid; grid-template-columns: minmax(0, 1fr) 24rem; align-items: start; gap: 1.5rem; max-width: none }
.order-form > * { margin: 0 }
.models { min-width: 0; padding: 0; border: 0 }
.model-list { display: grid; grid-template-columns: repeat(auto-fill, minmax(min(18rem, 100%), 1fr)); gap: 0.625rem }

.model {
  display: flex;
  align-items: start;
  gap: 0.75rem;
  width: auto;
  padding: 0.875rem;
  border: 1px solid var(--border);
  border-radius: calc(var(--radius) * 1.25);
  background: var(--card);
  cursor: pointer;
}

.model:hover { border-color: var(--input) }
.model:has(:checked) { border-color: var(--primary); box-shadow: 0 0 0 1px var(--primary) }
.model input { flex: none; margin-top: 0.125rem }
.about { display: grid; gap: 0.5rem; min-width: 0 }
.place { width: 100% }

@media (width < 52rem) {
  .order-form { grid-template-columns: minmax(0, 1fr) }
}
