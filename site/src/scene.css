.scene { display: block; width: 100% }
.moving { position: absolute; inset: 0; will-change: transform }
