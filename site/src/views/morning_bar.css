input { flex: 1; width: min(18rem, 25vw); min-width: 0; margin-right: 0.5rem; }
.toggle { width: 6rem; }
