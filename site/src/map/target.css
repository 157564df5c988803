.target {
  position: absolute;
  display: grid;
  place-items: center;
  width: 6.6cqw;
  height: 6.6cqw;
  min-width: 0;
  min-height: 0;
  padding: 0;
  translate: -50% -50%;
  border: max(2px, 0.4cqw) var(--ring-style, solid) var(--ring-color, #fff);
  border-radius: 50%;
  background: var(--ring-fill, #ffffff24);
  cursor: pointer;
}

.target:hover,
.target:focus-visible {
  background: #ffffff40;
  outline: 3px solid #fff;
}

.target:focus-visible { outline-color: #1d1d1d; }
