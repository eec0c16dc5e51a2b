.rows { display: grid; gap: 0.45rem; outline: none }
.fields { display: grid; grid-template-columns: 2fr repeat(3, minmax(0, 1fr)) 2rem; align-items: end; gap: 0.45rem }
.headings { color: var(--muted-foreground); font-size: 0.78rem; line-height: 1.2 }
input { width: 100%; min-width: 0 }
