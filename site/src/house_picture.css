svg {
  display: block;
  width: 100%;
  height: auto;
  border-radius: 14px;
  background: radial-gradient(circle at 50% 44%, var(--ice) 62%, #d9e9f7);
}

.sliding {
  transform-box: fill-box;
  transform-origin: center;
  animation: slide-in 700ms cubic-bezier(0.1, 0.7, 0.25, 1) backwards;
}

@keyframes slide-in {
  from { transform: translateY(480px) rotate(-200deg) }
}
