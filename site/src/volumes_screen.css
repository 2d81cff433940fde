.shelf {
  display: grid;
  grid-template-columns: repeat(auto-fill, minmax(15rem, 1fr));
  gap: 1.5rem;
  padding: 0;
  list-style: none;
}

.cover {
  display: grid;
  align-content: center;
  gap: 0.25rem;
  height: 100%;
  min-height: 18rem;
  padding: 2rem 1.75rem;
  border-inline-start: 1rem solid rgb(0 0 0 / 25%);
  border-radius: 3px 8px 8px 3px;
  background: #27476e;
  box-shadow: 0 4px 12px rgb(0 0 0 / 20%);
  color: #f3e3b5;
  text-align: center;
  text-decoration: none;
}

.cover:hover { translate: 0 -3px }
.cover h2 { margin-bottom: 0.75rem; padding-bottom: 1rem; border-bottom: 3px double; font-size: 1.5rem }
.cover.unbound { background: var(--muted); color: var(--foreground) }
