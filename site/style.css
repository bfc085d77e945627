@import "stet/look";

@palette { color: #ffc857; gray: cool }

:root {
  --lamp: #ffd98a;
  --faint: #b4b7de;
  --line: #ffffff21;
  --font-size: 15px;
  --radius: 10px;
  --joined: #2fd39a;
  --blocked: #ff6b81;
  --steel: #cfd6f2;
  --plate: #cfd6f221;
  --font-heading: "Iowan Old Style", "Palatino Linotype", Palatino, Georgia, serif;
}

html { background: #14153a; color-scheme: dark; scroll-padding-block: 2rem 4rem }

@media (width < 1000px) { html { scroll-padding-bottom: 11rem } }
@media (prefers-reduced-motion: no-preference) { html { scroll-behavior: smooth } }

/* The look's own surfaces take the color of the night sky. */
.dark {
  --background: #14153a;
  --card: #1d1e4a;
  --popover: #23245a;
  --secondary: #ffffff14;
  --accent: #ffffff26;
  --border: var(--line);
}

/* These are in the order of `paints` in names.stet. */
.paint-0 { --paint: #c9b99c }
.paint-1 { --paint: #f5836b }
.paint-2 { --paint: #38b2b8 }
.paint-3 { --paint: #bd7ccc }
.paint-4 { --paint: #8fb555 }
.paint-5 { --paint: #62aef2 }
.paint-6 { --paint: #f58fb9 }
.paint-7 { --paint: #dba032 }
.paint-8 { --paint: #9490f7 }
.paint-9 { --paint: #7fd6b0 }
.paint-10 { --paint: #d9705c }
