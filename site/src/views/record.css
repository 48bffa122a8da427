.record { padding: 0.8rem 1rem 0.6rem; }

ol { display: flex; flex-wrap: wrap; gap: 0 1ch; margin: 0.5rem 0; padding: 0; list-style: none; }
li { display: flex; align-items: center; height: 1.75rem; margin: 0; font-size: 1rem; }
li button { font: inherit; white-space: nowrap; border-radius: 0; }
li button:hover { color: var(--primary-text); }
li [aria-current="true"] { box-shadow: 0 3px var(--gold); }
li .made { font-weight: bold; }
.asked { color: var(--muted-foreground); }
.redacted { height: 1.05rem; background: var(--foreground); opacity: 0.8; }

footer { display: flex; align-items: center; gap: 0.25rem; }
footer button { font-family: var(--font-sans); }
.total { flex: 1; margin: 0; font-size: 0.78rem; }
