.picture {
  flex: none;
  width: var(--picture-size, 3rem);
  height: var(--picture-size, 3rem);
  border-radius: 22%;
  background: light-dark(#f6ead0, #d9cba9);
  fill: none;
  stroke: #2b3a4d;
  stroke-width: 2;
  stroke-linecap: round;
  stroke-linejoin: round;
}

.metal { fill: #7d8ea1 }
.brass { fill: #eab94f }
:is(.red_lamp, .red_flag) .signal { fill: #e2483d }
:is(.green_lamp, .green_flag) .signal { fill: #37b06e }
