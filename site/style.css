@import "stet/look";

@palette { color: #b8372b; gray: warm }

:root {
  --font-heading: "Iowan Old Style", Georgia, "Liberation Serif", serif;
  --paper: light-dark(#fffdf7, #2a2721);
  --radius: 0.7rem;
}

body { background: light-dark(#fbf5e6, #1d1b17) }

/* Each club has a color, a darker one for fine lines, and a pair for its name tag. */
[class*="club-"] { --club-tag: var(--club-dark); --club-ink: #fff }
.club-0 { --club: #e03e36; --club-dark: #b92a24 }
.club-1 { --club: #2478dc; --club-dark: #1a5fb4 }
.club-2 { --club: #f2ae00; --club-dark: #8f6200; --club-tag: #f7bc1f; --club-ink: #3d2a00 }
.club-3 { --club: #a04ad0; --club-dark: #7f32ac }
.club-4 { --club: #009c8c; --club-dark: #00756a }
