.welcome {
  position: absolute;
  inset: auto 0.7rem 0.7rem auto;
  display: grid;
  gap: 0.4rem;
  width: 24rem;
  box-shadow: 0 6px 24px #0004;
}

.welcome p { font-size: 0.88rem }
.welcome h2 { font-size: 1.1rem }
.aim { margin-bottom: 0.2rem; font-weight: 600 }
.guide { display: grid; gap: 0.7rem }
.guide h2 { outline: none }

/* At these widths, the picture is too small to have the welcome on top of it. */
@media (width < 640px), (900px <= width < 1100px), (height < 500px) and (width < 1000px) {
  .welcome { position: static; width: auto; margin-top: 0.65rem; box-shadow: none }
}
