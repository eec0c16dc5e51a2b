.rows { display: grid; gap: 0.45rem; outline: none }
.fields { display: grid; grid-template-columns: 2fr repeat(4, minmax(0, 1fr)) 2rem; align-items: end; gap: 0.45rem }
.headings { color: var(--muted-foreground); font-size: 0.78rem; line-height: 1.2 }
input { width: 100%; min-width: 0 }

/* A phone hasn't room for five fields in a line, so each name has a line of its own. */
@media (width < 36rem) {
  .rows { row-gap: 0.9rem }
  .fields { grid-template-columns: repeat(4, minmax(0, 1fr)) 2rem; gap: 0.3rem }
  .fields input { padding-inline: 0.4rem }
  .fields > :first-child { grid-column: 1 / 5 }
  .fields > :nth-child(2) { grid-column: 1 }
  .headings > :first-child { display: none }
}
