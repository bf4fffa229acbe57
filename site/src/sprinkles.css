.sprinkles { position: fixed; inset: 0; z-index: 2; overflow: hidden; pointer-events: none; }

i {
  position: absolute;
  top: -24px;
  width: 6px;
  height: 18px;
  border-radius: 3px;
  animation: fall 1.9s ease-in forwards;
}

@keyframes fall {
  to { transform: translateY(110vh) rotate(var(--spin)); }
}

@media (prefers-reduced-motion: reduce) {
  .sprinkles { display: none; }
}
