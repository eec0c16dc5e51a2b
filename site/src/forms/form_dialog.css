.snug { width: 27rem }
.roomy { width: 42rem }
h2 { font: 700 1.4rem var(--font-heading) }
footer div { margin-right: auto }
