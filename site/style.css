@import "stet/look";

@palette { color: #ffab5e; gray: cool }

:root {
  --background: #050c15;
  --card: #0b1724;
  --popover: #101f2f;
  --muted: #101f2f;
  --secondary: #16293c;
  --accent: #1d344b;
  --border: #1b2d40;
  --primary: #ffab5e;
  --primary-hover: #ffc187;
  --primary-foreground: #241200;
  --radius: 9px;
  --font-heading: "Iowan Old Style", "Palatino Linotype", Palatino, Georgia, serif;
}

h1, h2 {
  margin: 0;
  color: #fff3e0;
}
