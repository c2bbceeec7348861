.gloom { fill: #38445c; opacity: 0; transition: opacity 1s }
.cloudy .gloom { opacity: 0.07 }
.stormy .gloom { opacity: 0.2 }

.cloud { fill: #fff; opacity: 0.88; transition: fill 1s }
.stormy .cloud { fill: #8d98ab }
.overcast { transition: opacity 1s }
.clear .overcast { opacity: 0 }

@media (prefers-reduced-motion: no-preference) {
  .cloud { animation: drift 14s infinite alternate ease-in-out }
  .flakes { animation: fall 2.2s infinite linear }
  .drops { animation: fall 0.35s infinite linear }
}

@keyframes drift { from { translate: -18px } to { translate: 18px } }
@keyframes fall { to { translate: 0 100px } }
