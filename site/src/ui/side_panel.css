aside {
  display: flex;
  flex-direction: column;
  min-height: 0;
  max-height: 100dvh;
  border-left: 1px solid var(--border);
  background: var(--sidebar);
}

.choices { flex: none; padding: 0.4rem 0.75rem 0 }
.contents { display: flex; flex: 1; flex-direction: column; min-height: 0; margin: 0 }
.whose { margin: 0.6rem 0.75rem 0; font-size: 13px }
