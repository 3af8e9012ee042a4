.landscape {
  position: absolute;
  inset: 0;
  width: 100%;
  height: 100%;
  background: linear-gradient(var(--sky));
}

.quarry { --sky: #56284f, #c4584a 45%, #f5b06b 75%; --far: #9a4a4c; --near: #5a3049; }
.forest { --sky: #1b3d54, #4d8c8a 42%, #d5e2b0 70%; --far: #4b7f77; --near: #2b5057; }
.prairie { --sky: #35306b, #a5598a 42%, #fbbd83 74%; --far: #94608a; --near: #54406f; }
.coast { --sky: #1d4580, #5d98c8 42%, #fde0bd 70%; --far: #3c75a5; --near: #394b73; }
.summit { --sky: #131638, #353c7d 45%, #8d84c0 80%; --far: #5d639f; --near: #3b3f73; }

.sun { fill: #fff0c4; opacity: 0.92; }
.clouds { stroke: white; stroke-linecap: round; stroke-width: 10; opacity: 0.14; }
.far { fill: var(--far); }
.near { fill: var(--near); }

@media (prefers-reduced-motion: reduce) {
  .layer { transform: none; }
}
