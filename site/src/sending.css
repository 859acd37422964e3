/* What a small window changes is under "Layouts" in style.css. */
footer { align-items: center }
[role=status] { flex: 1; margin: 0; color: var(--frost); font-size: 0.85rem }
