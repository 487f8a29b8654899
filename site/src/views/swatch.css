.swatch {
  display: inline-block;
  flex: none;
  width: 0.85em;
  height: 0.85em;
  border-radius: 50%;
  box-shadow: inset 0 0 0 1px light-dark(#0004, #fff5);
  print-color-adjust: exact;
}
