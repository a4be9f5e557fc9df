.chooser { max-width: min(18rem, 44vw); }
.chooser span { overflow: hidden; text-overflow: ellipsis; white-space: nowrap; }
