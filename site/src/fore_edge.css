figure { display: grid; gap: 1rem; margin-inline: 0 }

.edge { display: flex; gap: 3px; padding-top: 4.5rem; overflow-x: auto }
.edge a { flex-basis: 0; min-width: 2.25rem; color: inherit; text-decoration: none }
.edge a:hover { filter: brightness(1.08) }

.leaves { position: relative; display: block; height: 9rem }
.leaves i { position: absolute; inset: auto 0 0 }
.leaves .fill-over { bottom: 100% }
.leaves .off-scale { mask: linear-gradient(transparent, black 40%) }
.leaves::after { content: ""; position: absolute; inset: 0 0 auto; border-top: 2px solid }

.thumb {
  display: block;
  width: fit-content;
  max-width: 100%;
  margin-inline: auto;
  padding: 0.2rem min(0.9rem, 12%) 0.35rem;
  overflow: hidden;
  border-radius: 0 0 1rem 1rem;
  background: var(--muted);
  font-family: var(--font-heading);
  text-overflow: ellipsis;
  white-space: nowrap;
}

.thumb.mine { background: #27476e; color: #f3e3b5 }

@media (width < 40rem) {
  .thumb { width: auto; padding-inline: 0; text-align: center; font-size: 0.7rem }
}
