@import "stet/look";

@palette { color: #f2762e; gray: cool }

:root { --spacing: 3.5px; --font-size: 14px; --radius: 7px; }

canvas { display: block; width: 100%; }
