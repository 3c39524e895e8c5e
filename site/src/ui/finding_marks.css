.mark { position: absolute; inset-block: 0; margin-left: -1px; border-left: 1px dashed var(--fault-color); pointer-events: none }

.mark button {
  position: absolute;
  z-index: 1;
  top: 3px;
  width: max-content;
  min-width: 19px;
  min-height: 0;
  padding: 0 5px;
  translate: -50%;
  border-radius: 10px;
  background: var(--fault-color);
  color: var(--ebony);
  font: 700 12px / 19px var(--font-sans);
  text-align: center;
  pointer-events: auto;
}

.current button { box-shadow: 0 0 0 3px #ff728550 }

.outline {
  position: absolute;
  inset-block: 0;
  border-radius: 4px;
  outline: 1.5px solid var(--fault-color);
  background: #ff72851c;
  box-shadow: 0 0 14px #ff728570;
  pointer-events: none;
}
