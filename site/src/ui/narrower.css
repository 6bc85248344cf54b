form { display: grid; grid-template-columns: minmax(0, 1fr); gap: 0.75rem }
form p { margin: 0; font-size: 0.85rem }
.years { display: grid; grid-template-columns: repeat(2, minmax(0, 1fr)); gap: 0.75rem }
select, input { width: 100%; min-width: 0 }

#caption { --gap: 0.25rem 0.75rem }
#caption.filled { padding: 0 var(--gutter) 0.5rem }
#caption p { flex: 1 1 10rem; max-width: max-content; margin: 0; min-width: 0; overflow-wrap: anywhere }
#caption p:empty { position: absolute }
b { margin-right: 0.35rem; color: var(--chalk); font: italic 700 1.15rem var(--font-heading) }
#caption span { color: var(--lamp); white-space: nowrap }
