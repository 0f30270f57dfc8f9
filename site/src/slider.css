input { display: block; width: 100%; appearance: none }
input::-webkit-slider-runnable-track { background: none }
input::-moz-range-track { background: none }
input::-moz-range-progress { background: none }

.line {
  height: 1.5rem;
  background: linear-gradient(to right, #e2603a, var(--rule), #e0a91f) center / 100% 6px no-repeat;
}

.line::-webkit-slider-thumb {
  border-image: none;
  background: var(--sea);
  box-shadow: none;
}

.line::-moz-range-thumb { border-image: none; background: var(--sea); box-shadow: none }

/* The wedge's handle is in Listen's red. */
.wedge {
  height: max(2.5rem, 40px);
  overflow: visible;
  border-radius: 0;
  background: linear-gradient(to top left, var(--rule) 49%, #0000 51%) center / 100% 1.3rem no-repeat;
}

.wedge::-webkit-slider-thumb {
  width: 0.75rem;
  height: 1.9rem;
  margin: 0;
  border: 0;
  border-radius: var(--radius);
  background: var(--red);
  box-shadow: none;
}

.wedge::-moz-range-thumb {
  width: 0.75rem;
  height: 1.9rem;
  border: 0;
  border-radius: var(--radius);
  background: var(--red);
  box-shadow: none;
}

/* High contrast would take away the backgrounds that the sliders are drawn with. */
@media (forced-colors: active) {
  input {
    --rule: CanvasText;
    --red: Highlight;
    --sea: Highlight;

    outline-color: Highlight;
    forced-color-adjust: none;
  }

  .line { background-image: linear-gradient(CanvasText, CanvasText) }
  input::-webkit-slider-thumb { outline: 2px solid Canvas }
}
