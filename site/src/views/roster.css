.roster { padding: 0.9rem }
h2 { margin: 0; font-size: 1.3rem }
p { margin: 0 0 0.6rem }
