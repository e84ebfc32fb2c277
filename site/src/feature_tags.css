.tags { display: inline-flex; flex-wrap: wrap; gap: 0.25rem; font-size: 0.8125rem; font-weight: 400 }

.tag {
  display: inline-flex;
  align-items: center;
  gap: 0.375rem;
  max-width: fit-content;
  padding: 0.0625rem 0.5rem;
  border-radius: 1rem;
  background: color-mix(in oklab, var(--feature) 14%, transparent);
  font-size: 0.8125rem;
  font-weight: 500;
  white-space: nowrap;
}

.tag::before { content: ""; width: 0.5rem; height: 0.5rem; border-radius: 2px; background: var(--feature) }
