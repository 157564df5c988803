.thanks {
  animation: pop 0.5s 0.15s backwards;
}

@keyframes pop {
  from { scale: 0; }
  60% { scale: 1.6; }
}
