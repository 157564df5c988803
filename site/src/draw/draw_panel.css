[aria-pressed="true"] {
  background: #1f62c4;
  color: #fff;
}

p { min-height: 2lh; }
