.example { color: var(--muted-foreground); }
u { font-weight: bold; color: var(--foreground); }
