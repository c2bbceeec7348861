.orders { display: grid; gap: 0.4rem }
p { font: italic 1rem/1.3 var(--font-heading); text-align: center; text-wrap: balance }
button { min-height: 3rem; border-radius: 12px; font-size: 1.05rem; font-weight: 600 }
