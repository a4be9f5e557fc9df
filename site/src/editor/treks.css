.chooser { flex: 0 1 auto; min-width: 0; max-width: 18rem; }
.chooser span { overflow: hidden; text-overflow: ellipsis; white-space: nowrap; }
