.inventor { --coat: #2fb3a0; --trim: #ef5d68; --skin: #f6cfae; }
.postman { --coat: #5b8def; --trim: #c78a4e; --skin: #a8714b; }
.duchess { --coat: #c58af0; --trim: #fff0c9; --skin: #f8d9c0; }
.baker { --coat: #f1e6d6; --skin: #d9a074; }
.child { --coat: #ffd23f; --skin: #c68a5e; }
.dog { --coat: #dd9a5b; }

path { stroke-linecap: round; stroke-linejoin: round; }
.coat { fill: var(--coat); }
.trim { fill: var(--trim); }
.skin { fill: var(--skin); }
.white { fill: #fbf7f0; }
.dark { fill: #171930; }
.legs { fill: none; stroke: #171930; stroke-width: 12; }
.arm { fill: none; stroke: var(--coat); stroke-width: 14; }
.paws { fill: none; stroke: var(--coat); stroke-width: 8; }
.baguette { stroke: #d08b3e; stroke-width: 14; }
.face { fill: none; stroke: #2a1c26; stroke-width: 4; }
.railing { fill: none; stroke: #14162e; stroke-width: 6; }
.ledge { fill: #7a7bab; }

.dry .body { animation: hop 0.5s 0.2s 2; }
.wet .body { filter: saturate(0.45) brightness(0.85); animation: shiver 0.14s 10; }

@keyframes hop { 50% { translate: 0 14px; } }
@keyframes shiver { 50% { translate: 3px 0; } }

@media (prefers-reduced-motion: reduce) {
  .dry .body, .wet .body { animation: none; }
}
