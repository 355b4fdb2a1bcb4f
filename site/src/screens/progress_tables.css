small { display: block; color: var(--muted-foreground); line-height: 1.25 }
a { font-weight: 600 }
