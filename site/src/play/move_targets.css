.move {
  --ring-color: #1f62c4;
  box-shadow: 0 0 0 0.25cqw #fffc;
  animation: arrive 0.2s 0.15s backwards;
}

/* The middle stays clear for a trap's number. */
.toss { --ring-fill: radial-gradient(closest-side, #0000 60%, #f2a93b 66%); }

.risky {
  --ring-color: #c4281c;
  --ring-style: dashed;
}

/* A ring would hide the gate, so a gate has only a tag. */
.at-gate {
  --ring-fill: transparent;
  --ring-style: none;
  box-shadow: none;
}

.hinted { box-shadow: 0 0 0 0.7cqw #ffd84d, 0 0 2.5cqw 1cqw #ffe98a; }

span {
  position: absolute;
  bottom: 0.6cqw;
  padding: 0 0.45em;
  border-radius: 1em;
  background: var(--ring-color);
  color: #fff;
  font: 700 max(8px, 1.45cqw) / 1.35 var(--font-sans);
}

span[data-side] { bottom: auto; }
span[data-side="left"] { right: calc(50% + 3.7cqw); }
span[data-side="right"] { left: calc(50% + 3.7cqw); }
span[data-side="below"] { top: calc(50% + 3.8cqw); }
span[data-side="above"] { bottom: calc(50% + 4.9cqw); }

/* With no room on either side, a small map has only a dot at the foot of the gate. */
@container (width < 550px) {
  span:not([data-side]) {
    bottom: 1.4cqw;
    padding: 0.8cqw;
    border-radius: 50%;
    font-size: 0;
  }
}

@keyframes arrive {
  from { opacity: 0; }
}
