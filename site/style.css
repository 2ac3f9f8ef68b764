@import "stet/look";

@palette { color: #19b6d2 }

:root {
  --background: #061c2e;
  --card: #0b2a42;
  --popover: #0b2a42;
  --border: #1e4562;
  --muted: #10344f;
  --accent: #164262;
  --muted-foreground: #a3bfd2;
  --font-heading: "Iowan Old Style", "Palatino Linotype", Georgia, serif;
  --glass: #061c2edb;
  --good: #5ff0b8;
  --bad: #ff6f7d;
}

main { display: grid; grid-template-columns: minmax(0, 1fr); min-height: 100dvh }
canvas { display: block; width: 100%; height: auto }
