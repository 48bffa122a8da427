.statements {
  margin: 0 1rem;
  padding: 0.6rem 0;
  border-top: 1px dashed var(--input);
  outline: none;
}

p { margin: 0.3rem 0 0; font-size: 0.78rem; }
ul { max-height: 8.5rem; overflow-y: auto; margin: 0.2rem 0 0; padding: 0; list-style: none; }
li { display: flex; align-items: center; margin: 0; padding: 0.1rem; }
li + li { border-top: 1px solid var(--border); }

/* The buttons give up some width before the longest word has to break. */
li button { flex: 0 1 auto; min-width: 1.5rem; }

.wording {
  flex: 1 0 7.75rem;
  padding-block: 0.2rem;
  overflow-wrap: anywhere;
  font-size: 0.85rem;
  font-weight: bold;
  line-height: 1.25;
  text-transform: uppercase;
}
