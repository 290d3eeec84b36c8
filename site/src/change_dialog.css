.moment { display: flex; gap: 0.4rem; }
.moment select, .moment input { width: auto; }
#refusal { flex: 1 0 100%; color: var(--tone-text); }
#refusal:empty { position: absolute; }
