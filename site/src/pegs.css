.rail {
  position: absolute;
  inset-inline: 0;
  translate: 0 -50%;
  border-top: 5px solid color-mix(in srgb, var(--brass) 35%, transparent);
}

.peg, .lift {
  display: grid;
  place-items: center;
  height: 26px;
  margin-top: -13px;
  border: 1.5px solid #6b4a00;
  border-radius: 5px;
  background: var(--brass);
  box-shadow: 0 1px 4px rgb(0 0 0 / 0.3);
  color: #26221d;
  font-weight: 700;
}

.peg {
  width: 16px;
  margin-left: -8px;
}

.lift {
  left: 0;
  padding-inline: 0.45rem;
  white-space: nowrap;
}

.flat-spot {
  position: absolute;
  width: 2.75rem;
  translate: -50% -50%;
  border-top: 2px solid var(--tone);
}
