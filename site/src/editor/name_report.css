.report { overflow: auto; padding: 12px 14px; }
p { margin: 0 0 8px; font-size: 13px; }
ul { margin: 0; padding: 0; list-style: none; }
li { display: grid; grid-template-columns: minmax(0, 1fr) 6.4rem; align-items: center; gap: 12px; margin: 0; padding: 4px 0; }
button { display: grid; grid-template-columns: minmax(0, 1fr) auto; align-items: center; gap: 4px 8px; text-align: start; }
b { overflow: hidden; font-weight: 500; text-overflow: ellipsis; white-space: nowrap; }
small { display: flex; align-items: center; gap: 4px; }

/* The part of the film that the name is there for. */
.span {
  grid-column: 1 / -1;
  height: 3px;
  border-radius: 2px;
  background: linear-gradient(to right, var(--border) var(--from), var(--primary-text) 0 var(--until), var(--border) 0);
}
