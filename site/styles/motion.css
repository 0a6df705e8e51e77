/* The game moves, and the finished comics keep still. */
@media (prefers-reduced-motion: no-preference) {
  :is(.today, .cover) {
    .rolling .wheel { animation: spin 0.7s linear infinite; }
    .rolling .bodywork { animation: bump 0.22s ease-in-out infinite alternate; }
    .dust, .drifting { animation: drift 0.9s ease-in-out infinite alternate; }
    .burst { animation: pop 0.45s 0.15s cubic-bezier(0.3, 1.7, 0.6, 1) backwards; }
    .bubble { animation: pop 0.25s 0.55s ease-out backwards; }
  }

  .today {
    .stopped .vehicle { animation: pull-up 0.6s ease-out; }
    .past .vehicle { animation: pull-up 0.9s ease-in-out; }
    .past .obstacle { animation: fall-behind 0.9s ease-in-out; }
    .flashback .street { animation: reminisce 0.7s ease-out; }
  }
}

@keyframes spin { to { rotate: 360deg; } }
@keyframes bump { to { translate: 0 -3px; } }
@keyframes drift { to { translate: -5px -5px; } }
@keyframes pop { from { scale: 0; } }
@keyframes pull-up { from { translate: -375px 0; } }
@keyframes fall-behind { from { translate: 450px 0; } }

@keyframes reminisce {
  0% { filter: blur(8px); transform: skewX(9deg); }
  35% { transform: skewX(-6deg); }
  70% { transform: skewX(2deg); }
}
