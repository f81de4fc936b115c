.shirt {
  flex: none;
  width: var(--shirt-width, 7rem);
  height: auto;
  filter: drop-shadow(0 1px 1px #0005);
}

.sewn, .stitches {
  stroke: #0004;
  stroke-width: 0.6;
}

.stitches { fill: none }

circle { fill: #fffb }
