@import "stet/look";

@palette { color: #19b6d2 }

/* The page is always dark, so the light colors are only for paper. */
:root {
  --background: light-dark(white, #061c2e);
  --card: light-dark(white, #0b2a42);
  --popover: light-dark(white, #0b2a42);
  --border: light-dark(white, #1e4562);
  --muted: light-dark(white, #0d2e47);
  --accent: light-dark(white, #0e314b);
  --secondary: light-dark(white, #0e314b);
  --input: light-dark(gray, #6f93ab);
  --muted-foreground: light-dark(black, #a3bfd2);
  --font-heading: "Iowan Old Style", "Palatino Linotype", Georgia, serif;
  --glass: #061c2edb;
  --good: #5ff0b8;
  --bad: #ff6f7d;
  --reserve: #d3b8ff;
}

main { display: grid; grid-template-columns: minmax(0, 1fr); min-height: 100dvh }
canvas { display: block; width: 100%; height: auto }
