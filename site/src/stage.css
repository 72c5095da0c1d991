.stage {
  position: relative;
  container-type: size;
  overflow: hidden;
  background: #116b9e;
}

canvas {
  position: absolute;
  inset: 0;
  width: 100%;
  height: 100%;
}
