.tablet {
  grid-area: 1 / 3;
  z-index: 1;
  align-self: center;
  display: flex;
  flex-direction: column;
  gap: 0.8rem;
  margin: 0.8rem 0 1.2rem 0.8rem;
  padding: 1.2rem 1.4rem;
  border-radius: 14px 18px 12px 16px;
  background: var(--plaster);
  color: var(--ink);
  box-shadow: 0 2px 0 #cdb48a, 0 14px 34px #2c1c1440;
}

/* On a narrow screen the tablet comes apart, so that the graves can go between its parts. */
@media (max-width: 900px) {
  .tablet { display: contents; }
}
