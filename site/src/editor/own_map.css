fieldset { display: grid; gap: 8px; }
fieldset p { margin: 0; font-size: 13px; }
