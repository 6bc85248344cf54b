.pager {
  display: flex;
  align-items: center;
  justify-content: space-between;
  gap: 0.5rem;
  min-width: 12.5rem;
  color: var(--lamp);
  font-size: 0.85rem;
  font-weight: 700;
}

button { width: 2.5rem; height: 2rem; min-height: 0 }
button:not([aria-disabled="true"]) { border-color: var(--lamp); background: var(--lamp); color: var(--night) }
