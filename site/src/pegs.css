.rail {
  position: absolute;
  inset-inline: 0;
  translate: 0 -50%;
  border-top: 5px solid color-mix(in srgb, var(--brass) 35%, transparent);
}

.peg, .lift {
  border: 1.5px solid #6b4a00;
  background: var(--brass);
  box-shadow: 0 1px 4px rgb(0 0 0 / 0.3);
  color: #26221d;
  font-weight: 700;
}

.peg {
  display: grid;
  place-items: center;
  width: 16px;
  height: 26px;
  translate: -50% -50%;
  border-radius: 5px;
}

.lift {
  left: 0;
  padding: 0.15rem 0.45rem;
  translate: 0 -50%;
  border-radius: 5px;
  white-space: nowrap;
}

.flat-spot {
  position: absolute;
  width: 2.75rem;
  translate: -50% -50%;
  border-top: 2px solid var(--tone);
}
