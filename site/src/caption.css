.caption {
  position: absolute;
  inset: 0.6rem 0.6rem auto;
  display: grid;
  justify-items: center;
  gap: 0.3rem;
  pointer-events: none;
}

p {
  margin: 0;
  padding: 0.4rem 1rem;
  border-radius: 1.1rem;
  background: rgb(23 15 33 / 0.9);
  font-size: 1.05rem;
  line-height: 1.3;
  text-align: center;
}

b { color: var(--gold) }
.slip { color: var(--coral) }

@media (max-width: 640px) {
  .caption { inset: 0.3rem 0.3rem auto; gap: 0.15rem }
  p { padding: 0.25rem 0.6rem; font-size: 0.85rem }
}
