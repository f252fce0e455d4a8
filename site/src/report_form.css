fieldset { display: grid; grid-template-columns: 1fr 1fr; gap: 0.75rem; border: 0; padding: 0 }
fieldset :global(.field-error) { grid-column: 1 / -1 }

.tile {
  position: relative;
  display: flex;
  flex-direction: column;
  align-items: center;
  gap: 0.5rem;
  padding: 1.25rem 0.5rem 1rem;
  border: 1px solid var(--border);
  border-radius: var(--radius);
  font-weight: 600;
  cursor: pointer;
}
.tile input { position: absolute; inset: 0.6rem auto auto 0.6rem; margin: 0 }
.tile :global(svg) { width: 2rem; height: 2rem }
.tile:has(:checked) { outline: 3px solid var(--primary-text); outline-offset: 2px }
.power-off input { color-scheme: dark }
.power-on input { color-scheme: light }

.segmented { display: grid; grid-template-columns: 1fr 1fr; width: 100% }
.primary { width: 100% }

@media print { form { display: none } }
