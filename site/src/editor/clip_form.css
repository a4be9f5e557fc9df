.clip-form { display: flex; align-items: center; gap: 8px; min-width: 0; min-height: 32px; }
p { margin: 0; }
b { overflow: hidden; max-width: 20rem; text-overflow: ellipsis; white-space: nowrap; }
input { flex: none; width: 4.5rem; text-align: end; }
