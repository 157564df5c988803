.brush {
  position: absolute;
  inset: 0;
  cursor: crosshair;
  touch-action: none;
}

.dot {
  --ring-style: none;
  --ring-fill: radial-gradient(circle, #1f62c4aa 0.4cqw, transparent 0.5cqw);
}

.plot { --ring-color: #1f62c4; }

/* Pressing a building does as well as pressing its corner. */
.built::before {
  content: "";
  position: absolute;
  inset: -7.5cqw 0 50%;
}

.held { box-shadow: 0 0 0 0.7cqw #ffd84d; }
