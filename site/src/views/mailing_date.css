label { display: flex; align-items: center; gap: 0.5rem; white-space: nowrap }
.date { width: auto }
