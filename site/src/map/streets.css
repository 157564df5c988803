.leaf {
  fill: #fffaf0;
  transform: scaleX(-0.85) skewY(14deg);
  transition: transform 0.3s 0.15s, fill 0.3s 0.15s;
}

.shut .leaf {
  fill: #d8402f;
  transform: scaleX(1) skewY(0deg);
}
