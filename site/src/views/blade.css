.held { display: flex; align-items: center; justify-content: space-between; margin: 0 0 0.6rem; }
.damage { color: var(--destructive); }
