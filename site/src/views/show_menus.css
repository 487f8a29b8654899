.steps { margin-bottom: 2rem; font-size: 1.1rem; }
.steps li { padding: 0.4rem 0.5rem; }
.steps li::marker { color: var(--primary-text); font-family: var(--font-heading); font-size: 1.4rem; font-weight: 700; }
