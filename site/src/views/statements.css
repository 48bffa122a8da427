.statements {
  margin: 0 1rem;
  padding: 0.6rem 0;
  border-top: 1px dashed var(--input);
  outline: none;
}

p { margin: 0.3rem 0 0; font-size: 0.78rem; }
ul { max-height: 8.5rem; overflow-y: auto; margin: 0.2rem 0 0; padding: 0; list-style: none; }
li { display: flex; align-items: center; margin: 0; padding: 0.1rem; }
li + li { border-top: 1px solid var(--border); }
li button { flex: none; }

.wording {
  flex: 1;
  padding-block: 0.2rem;
  overflow-wrap: anywhere;
  font-size: 0.85rem;
  font-weight: bold;
  line-height: 1.25;
  text-transform: uppercase;
}
