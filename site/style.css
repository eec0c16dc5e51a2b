@import "stet/look";

@palette { color: #1f6b4f; gray: warm }

/* Each view's own styles are beside it, in src/views. */
:root {
  --font-heading: "Iowan Old Style", "Palatino Linotype", Palatino, Georgia, "Liberation Serif", serif;
  --paper: light-dark(#fffefa, #191a18);
  --stripe: light-dark(#f6f8f0, #1e211d);
  --margin: light-dark(#f8f5ea, #141513);
  --rule: light-dark(#e3e6d8, #2e322c);
  --strong-rule: light-dark(#bfc6b2, #4a5046);
}

/* Every layout here spaces its parts with gaps. */
h1, h2, h3, p { margin: 0 }
dialog h2 { font: 700 1.4rem var(--font-heading) }

/* Toasts stay clear of the buttons under the grid. */
.toasts { --toasts-inset: auto 1rem 4rem auto }

/* A parent may be looking at the preview, and a toast can name another student. */
.previewing > :is(header, main, .alert) { visibility: hidden }
.previewing .toasts { display: none }

/* Whatever belongs to a category takes --tint and --ink from its place in the course. */
.category-0 { --hue: 245 }
.category-1 { --hue: 160 }
.category-2 { --hue: 305 }
.category-3 { --hue: 55 }
.category-4 { --hue: 200 }
.category-5 { --hue: 355 }

/* A letter's color goes by its first character. */
[data-letter^="A"] { --hue: 155 }
[data-letter^="B"] { --hue: 230 }
[data-letter^="C"] { --hue: 90 }
[data-letter^="D"] { --hue: 50 }
[data-letter^="F"] { --hue: 20 }

[class*="category-"], [data-letter] {
  --tint: light-dark(oklch(0.94 0.04 var(--hue)), oklch(0.31 0.05 var(--hue)));
  --ink: light-dark(oklch(0.43 0.11 var(--hue)), oklch(0.84 0.09 var(--hue)));
}

/* The letters that mark work, in the grid and beside it. */
.tag {
  display: inline-block;
  width: 1.55em;
  border-radius: 0.3em;
  font-size: 0.75rem;
  font-weight: 700;
  line-height: 1.55;
  text-align: center;
  text-decoration: none;
}
.tag.missing { background: var(--destructive-fill); color: var(--destructive-foreground) }
.tag.late { background: light-dark(#fbe3a6, #57430f); color: light-dark(#694500, #fbdc8e) }
.tag.excused { background: light-dark(#dde8f5, #27384d); color: light-dark(#2b5280, #b5d1f3) }

@media print {
  html, body { background: white }
  /* The hidden grid is wider than the paper, and the reports would shrink to make room for it. */
  .previewing > :is(header, main, .alert) { display: none }
}
