.move {
  --ring-color: #1f62c4;
  box-shadow: 0 0 0 0.25cqw #fffc;
  animation: arrive 0.2s 0.15s backwards;
}

/* The middle stays clear for a trap's number. */
.toss { --ring-fill: radial-gradient(closest-side, #0000 60%, #f2a93b 66%); }

.risky {
  --ring-color: #c4281c;
  --ring-style: dashed;
}

/* A ring would hide the gate, so a gate has only a tag. */
.at-gate {
  --ring-fill: transparent;
  --ring-style: none;
  box-shadow: none;
}

.hinted { box-shadow: 0 0 0 0.7cqw #ffd84d, 0 0 2.5cqw 1cqw #ffe98a; }

span {
  position: absolute;
  bottom: 0.6cqw;
  padding: 0 0.45em;
  border-radius: 1em;
  background: var(--ring-color);
  color: #fff;
  font: 700 max(8px, 1.45cqw) / 1.35 var(--font-sans);
}

@keyframes arrive {
  from { opacity: 0; }
}
