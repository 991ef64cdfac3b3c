.verdict {
  z-index: 1;
  display: flex;
  flex-wrap: wrap;
  align-items: center;
  justify-content: center;
  justify-self: center;
  gap: 0.4rem 1.5rem;
  margin-top: -4.1rem;
  padding: 0.6rem 0.7rem 0.6rem 1.2rem;
  border-radius: 14px;
  background: var(--cream);
  box-shadow: 0 4px 24px #0008;
  animation: rise 0.6s cubic-bezier(0.3, 1.5, 0.6, 1);
}

h2 { margin: 0; font-size: 1.6rem; line-height: 2.3rem; }
hgroup { margin: 0; }
.match { color: var(--primary); }
div { display: flex; gap: 0.4rem; }

@keyframes rise { from { opacity: 0; transform: scale(0.7); } }

@media (max-width: 1000px) {
  .verdict { justify-self: stretch; margin-top: 0; }
  h2 { font-size: 1.35rem; }
}
