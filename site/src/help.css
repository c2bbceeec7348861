.welcome {
  position: absolute;
  inset: auto 0.7rem 0.7rem auto;
  display: grid;
  gap: 0.4rem;
  width: 24rem;
  box-shadow: 0 6px 24px #0004;
}

.welcome p { font-size: 0.88rem }
.welcome h2 { font-size: 1.1rem }
.aim { margin-bottom: 0.2rem; font-weight: 600 }
.guide { display: grid; gap: 0.7rem }
.guide h2 { outline: none }
