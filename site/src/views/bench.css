.bench {
  position: sticky;
  top: 0.5rem;
  z-index: 2;
  display: grid;
  grid-template-columns: minmax(0, 1fr);
  gap: 0.7rem;
  max-height: var(--bench-room);
  overflow: hidden auto;
  padding: 1rem 1.25rem 0.75rem;
  border-radius: 0.9rem;
  outline: none;
  background: var(--paper);
  box-shadow: 0 0 0 1px var(--border), 0 8px 20px -8px #0005;
}

header { display: flex; flex-wrap: wrap; align-items: center; gap: 0.5rem 1.5rem; }
hgroup p, dt { margin: 0; font: 0.75rem var(--font-typed); color: var(--muted-foreground); }
h2 { margin: 0; font: bold 1.9rem/1.15 var(--font-heading); text-transform: uppercase; }
hgroup:has(.confession) { flex: 1; }
.confession { margin-top: 0.25rem; font-size: 1.5rem; font-style: italic; text-transform: none; }
.several hgroup { flex: 1; }
.several h2 { max-height: 3.5lh; overflow: hidden auto; font-size: 1.3rem; word-spacing: 0.2em; }

.score { display: flex; gap: 1rem; margin: 0 0 0 auto; text-align: center; }
.score dd { margin: 0; font: bold 1.75rem/1.2 var(--font-typed); }

.block {
  position: relative;
  display: grid;
  align-items: safe center;
  min-height: calc(var(--tile-height) + 1.25rem);
  max-height: 11rem;
  overflow-y: auto;
  padding: 0.5rem 0.75rem;
  border-radius: 0.5rem;
  color: #d9cfbf;
  background: #14110f;
}

.block p { display: flex; align-items: center; gap: 0.5rem; margin: 0; font-size: 0.9rem; }
.block :global(ul) { gap: 0.4rem; }
.block :global(li) { gap: 0; max-width: 100%; padding: 0; border: 0; background: #3a342e; }
.piece { display: flex; flex-wrap: wrap; }
.remove { display: grid; place-content: center; width: 1.75rem; color: #d9cfbf; }
.remove:hover { color: var(--gold); }

footer { display: flex; flex-wrap: wrap; align-items: center; gap: 0.4rem 1rem; }
.remark { display: grid; flex: 1 1 16rem; font-size: 0.9rem; }

.remark > * {
  grid-area: 1 / 1;
  align-content: safe center;
  min-height: 2lh;
  max-height: 4.5lh;
  overflow-y: auto;
  margin: 0;
}

.unseen { visibility: hidden; }
.buttons { display: flex; gap: 0.4rem; margin-left: auto; }
.onward { border-color: transparent; color: var(--paper); background: var(--green); }

.accepted { box-shadow: 0 0 0 3px var(--green), 0 8px 20px -8px #0005; }
.accepted .remark { font-weight: 600; color: var(--green); }
.rejected .remark { font-weight: 600; color: var(--primary-text); }

.stamp {
  margin-left: auto;
  padding: 0.1rem 0.6rem;
  border: 4px double;
  border-radius: 0.4rem;
  font: bold 1.3rem var(--font-typed);
  text-transform: uppercase;
  color: var(--primary-text);
  rotate: -7deg;
}

@media (prefers-reduced-motion: no-preference) {
  .stamp { animation: thump 300ms ease-in; }
}

@keyframes thump {
  from { opacity: 0; translate: -4rem; scale: 2; }
}

@media (width < 36rem) {
  .bench { top: 0; gap: 0.4rem; padding: 0.6rem 0.7rem; }
  hgroup { flex: 1; }
  h2, .confession { font-size: 1.2rem; }
  .score dd { font-size: 1.2rem; }
  .several { gap: 0.25rem 0.5rem; }
  .several hgroup { display: contents; }
  .several h2 { order: 1; width: 100%; font-size: 0.9rem; }
  .several hgroup p { flex: 1; }
  .several .score { gap: 0.6rem; }
  .several .score div { display: flex; align-items: baseline; gap: 0.25rem; }
  .block { --tile-width: 1.4rem; --tile-height: 2.1rem; max-height: 6.5rem; padding: 0.4rem; }
  .buttons { flex-wrap: wrap; justify-content: end; gap: 0.2rem; }
  .buttons button { padding-inline: 0.5rem; }
  .remark { font-size: 0.8rem; }
}

@media (height < 36rem) {
  .bench { position: static; max-height: none; }
}
