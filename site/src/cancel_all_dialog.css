/* A long list scrolls by itself, so that the total and the buttons stay in sight. */
.cancel-all[open] { display: flex; flex-direction: column }

/* A phone has no scroll bar, so an edge is shaded while there are more orders beyond it. */
.cancel-all .list {
  --shade: light-dark(#0003, #fff3);
  min-height: 2.75rem;
  padding-inline: 0.75rem;
  overflow-y: auto;
  border: 1px solid var(--input);
  border-radius: var(--radius);
  background:
    linear-gradient(var(--background) 50%, transparent) top / 100% 2.5rem no-repeat local,
    linear-gradient(transparent, var(--background) 50%) bottom / 100% 2.5rem no-repeat local,
    linear-gradient(var(--shade), transparent) top / 100% 1.25rem no-repeat,
    linear-gradient(transparent, var(--shade)) bottom / 100% 1.25rem no-repeat var(--background);
}
