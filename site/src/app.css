nav { display: flex; align-self: end; gap: 0.15rem; }
nav a { padding: 0.4rem 1rem; border-radius: var(--radius) var(--radius) 0 0; color: #d9d2f5; font-weight: 600; text-decoration: none; }
nav a:hover { background: #ffffff1f; }
nav a[aria-current] { color: #171431; background: #f5f4f9; }

@media (prefers-color-scheme: dark) {
  nav a[aria-current] { color: white; background: #11101c; }
}

.tools { display: flex; justify-content: end; align-items: center; gap: 0.2rem; }

@media (max-width: 44rem) {
  nav { order: 1; }
  nav a { flex: 1; padding-inline: 0.3rem; text-align: center; }
  .tools { justify-content: start; margin-inline-start: -0.6rem; }
}
