label { flex: 1 1 6.5rem; min-width: 0 }
.name-field { flex: 2 1 10.5rem }
