footer { align-items: center }
[role=status] { flex: 1; margin: 0; color: var(--frost); font-size: 0.85rem }

@media (max-height: 500px) and (min-aspect-ratio: 3/2) {
  form { grid-template-columns: 1fr 1fr }
  form > p, footer { grid-column: 1 / -1 }
}
