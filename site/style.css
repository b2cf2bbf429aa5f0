@import "stet/look";
@palette { color: #f08a3c; gray: warm }

:root { --font-heading: "Iowan Old Style", Palatino, Georgia, serif; }
body { margin: 0; }
main { display: grid; grid-template-rows: 1fr auto; height: 100dvh; }
