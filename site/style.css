@import "stet/look";

@palette { color: #1f7a8c; gray: warm }

:root {
  --font-heading: "Iowan Old Style", "Palatino Linotype", Palatino, Georgia, "Liberation Serif", serif;
  --radius: 12px;
}

main {
  display: grid;
  height: 100dvh;
  overflow: hidden;
}

.stage {
  position: relative;
  overflow: hidden;
  background: linear-gradient(#6fb6e6, #bfe0f0 60%, #ffe6c8);
}
