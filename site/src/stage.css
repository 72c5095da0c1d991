.stage {
  position: relative;
  container-type: size;
  overflow: hidden;
  background: #116b9e;
}

canvas {
  position: absolute;
  inset: 0;
  width: 100%;
  height: 100%;
}

.news {
  position: absolute;
  inset: auto 1rem 0.6rem;
  width: fit-content;
  margin: 0 auto;
  padding: 0.4rem 1rem;
  border-radius: 1.1rem;
  background: rgb(8 34 54 / 0.8);
  text-align: center;
  pointer-events: none;
}
