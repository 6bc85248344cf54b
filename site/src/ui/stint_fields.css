label { flex: 1 1 6.5rem; min-width: 0; gap: 0; line-height: 2 }
.name-field { flex: 2 1 10.5rem }
