.honk {
  position: absolute;
  padding: 0.2em 0.5em;
  translate: -50% -11cqw;
  rotate: -7deg;
  border: 0.25cqw solid #43302b;
  border-radius: 0.6em;
  background: #ffd84d;
  color: #43302b;
  font: 900 2.8cqw / 1.1 var(--font-sans);
  pointer-events: none;
  animation: blare 1.3s forwards;
}

.ending {
  position: absolute;
  inset: auto 0 3%;
  display: grid;
  grid-template-columns: 9cqw 1fr;
  align-items: center;
  gap: 2cqw;
  width: min(94%, 29rem);
  margin: auto;
  padding: 2cqw;
  box-shadow: 0 10px 30px #0005;
  animation: settle 0.4s 0.4s backwards;
  --gap: 0.5rem;
}

.ending.high { inset: 3% 0 auto; }

.ending p { font: 700 clamp(0.9rem, 2.4cqw, 1.35rem) / 1.2 var(--font-heading); }

@keyframes blare {
  from { scale: 0.2; }
  10% { scale: 1.25; }
  20%, 80% { scale: 1; opacity: 1; }
  to { opacity: 0; }
}

@keyframes settle {
  from { opacity: 0; scale: 0.9; }
}
