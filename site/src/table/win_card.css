.win { display: grid; gap: 0.6rem; padding: 1.1rem; border: 2px solid var(--primary-text); border-radius: 14px; background: var(--panel) }
.win h2 { display: flex; gap: 0.5rem; align-items: center; font-size: 1.7rem }
.golden { border-color: #d18a1f; background: var(--gold); color: var(--ink) }
