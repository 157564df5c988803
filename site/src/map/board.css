.board {
  position: relative;
  container-type: inline-size;
  overflow: hidden;
  border-radius: 18px;
  background: #afd17f;
  box-shadow: 0 0 0 3px #6f9450, 0 10px 28px #3c2a1433;
  outline: none;
  user-select: none;
}

svg {
  display: block;
  width: 100%;
}

.trap, .crust { animation: spread 0.35s ease-out; }

.count {
  fill: #fff;
  font: 700 20px var(--font-sans);
  text-anchor: middle;
  transition: translate 0.3s;
}

.count.aside { translate: 0 33px; }

.piece { transition: translate 0.32s ease-in-out; }
.facing { scale: 1.15; }
.facing.left { scale: -1.15 1.15; }
.hop { animation: hop 0.16s 2 ease-out; }

.together .facing { transition: translate 0.3s 0.15s, rotate 0.3s 0.15s; }
.together[data-role="goose"] .facing { translate: -24px 0; }
.together[data-role="baker"] .facing { translate: 10px 4px; rotate: 48deg; }

@keyframes spread {
  from { scale: 0.4; opacity: 0; }
}

@keyframes hop {
  50% { translate: 0 -7px; rotate: 4deg; }
}
