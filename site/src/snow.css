.snow { position: fixed; inset: 0; z-index: -1; overflow: hidden; pointer-events: none }

svg { position: absolute; top: -4rem; fill: var(--ice); opacity: 0.14; animation: fall linear infinite }

@keyframes fall { to { transform: translate(3rem, calc(100vh + 8rem)) rotate(240deg) } }

@media (prefers-reduced-motion: reduce) {
  .snow { display: none }
}
