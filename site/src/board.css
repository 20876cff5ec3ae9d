svg { display: block; width: 100%; height: auto; border-radius: 14px; user-select: none }

/* The boat moves first, then the adults, and then the cygnets, as they do in the rules. */
.boat { transition: translate 0.45s ease-in-out }
.bird { transition: translate 0.6s 0.15s ease-in-out }
.bird.cygnet { transition-delay: 0.3s }

.pen { fill: #a8ecff80; stroke: var(--gold); stroke-width: 7; animation: close 0.5s 0.35s backwards }

@keyframes close {
  from { opacity: 0 }
}
