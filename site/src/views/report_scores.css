table { width: 100%; border-collapse: collapse; font-size: inherit }
th, td {
  height: auto;
  padding: 0.15rem 0.4rem;
  border-bottom: 1px solid var(--rule);
  color: inherit;
  font-size: inherit;
  font-weight: 400;
  vertical-align: baseline;
  white-space: normal;
}
th:first-child { width: 32%; padding-left: 0 }
td:last-child { padding-right: 0; font-size: 0.78rem }
thead th { font-size: 0.78rem; font-weight: 600 }
.number { width: 0; white-space: nowrap }
.heading th { width: auto; padding-top: 0.6rem; border-bottom-color: var(--strong-rule) }
.heading p + p { font-weight: 600 }
b { font-size: 0.95rem }
.method { margin-top: 0.7rem; color: var(--muted-foreground); font-size: 0.78rem }
