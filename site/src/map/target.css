.target {
  position: absolute;
  display: grid;
  place-items: center;
  width: 6.6cqw;
  height: 6.6cqw;
  min-width: 0;
  min-height: 0;
  padding: 0;
  translate: -50% -50%;
  border: max(2px, 0.4cqw) var(--ring-style, solid) var(--ring-color, #fff);
  border-radius: 50%;
  background: var(--ring-fill, #ffffff30);
  cursor: pointer;
}

.target:hover,
.target:focus-visible { background: #ffffff80; }

.target:focus-visible { outline: 3px solid #1d1d1d; }
