.clip-form { display: flex; align-items: center; gap: 8px; min-width: 0; height: 34px; white-space: nowrap; }
p { overflow: hidden; margin: 0; text-overflow: ellipsis; }
button { flex: none; }
b { overflow: hidden; max-width: 20rem; text-overflow: ellipsis; white-space: nowrap; }
input { flex: none; width: 4.5rem; text-align: end; }
