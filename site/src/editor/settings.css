.settings { display: grid; gap: 14px; overflow: auto; padding: 14px; }
