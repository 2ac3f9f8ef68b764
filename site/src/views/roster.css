.roster { padding: 0.9rem }
h2 { margin: 0; font-size: 1.3rem }
p { margin: 0 0 0.6rem }

/* The table's own rows are too large for twelve to fit on a phone. */
.compact { padding-inline: 0 }
.compact :global(tr > *) { height: auto; padding: 0.35rem 0; font-size: 0.875rem }
.compact :global(tr > * + *) { padding-inline-start: 4vw }
