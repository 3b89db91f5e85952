.weather, .gloom { position: absolute; inset: 0 }

.weather {
  background: linear-gradient(
    light-dark(#62b0e8, #101a44),
    light-dark(#b4def4, #2b3c78) 58%,
    light-dark(#ffe4c0, #7a5a8c)
  );
}

.gloom {
  background: linear-gradient(
    light-dark(#8494bc, #0e1022),
    light-dark(#b4bdd8, #1c2040) 60%,
    light-dark(#e2d0d6, #383050)
  );
  transition: opacity 1.2s;
}

.sun {
  position: absolute;
  top: 9%;
  right: 9%;
  width: 9vmin;
  aspect-ratio: 1;
  border-radius: 50%;
  background: light-dark(#fff6cf, #eef0ff);
  box-shadow: 0 0 9vmin 5vmin light-dark(#fff3c4b0, #b9c4ff38);
}

svg {
  position: absolute;
  left: 0;
  max-width: none;
  fill: light-dark(#ffffff5c, #aab6ff14);
  animation: drift linear infinite;
}

@keyframes drift {
  from { translate: -100% }
  to { translate: 100vw }
}
