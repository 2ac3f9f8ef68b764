.help { width: min(38rem, 94vw); gap: 0.4rem }
h2 { font-size: 1.6rem }
h3 { margin: 0.6rem 0 0; color: var(--primary-text); font-size: 1.15rem }
p, ul { margin-block: 0.2rem }
