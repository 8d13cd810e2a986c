.ledger { display: grid; grid-template-columns: minmax(0, 1fr); gap: 10px; padding: 12px; border: 1px solid var(--rule); border-radius: 6px; background: var(--sheet) }
