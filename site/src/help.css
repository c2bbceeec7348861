.welcome {
  position: absolute;
  inset: auto 0.7rem 0.7rem auto;
  display: grid;
  gap: 0.4rem;
  width: 21rem;
  box-shadow: 0 6px 24px #0004;
}

.welcome h2 { font-size: 1.1rem }
.guide { display: grid; gap: 0.7rem }
.guide h2 { outline: none }

@media (width < 640px) {
  .welcome { position: static; width: auto; margin-top: 0.65rem; box-shadow: none }
}
