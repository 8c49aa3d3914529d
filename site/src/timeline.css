figure { margin-inline: 0 }
.timeline { position: relative; height: 6.5rem; margin: 2.5rem 0.75rem 3rem; font-size: 0.8rem }
.timeline::before {
  content: "";
  position: absolute;
  z-index: 1;
  inset: 50% 0 auto;
  border-top: 1px solid var(--input);
}
.timeline span { position: absolute; left: 50%; translate: -50%; white-space: nowrap }

.rolled, .margin { position: absolute; inset-block: 0 }
.rolled { background: var(--selected) }
.margin, .key.near::before { background: color-mix(in oklab, var(--warning-mark) 28%, transparent) }

.pin {
  position: absolute;
  inset-block: -0.25rem;
  width: 2px;
  translate: -50%;
  background: currentColor;
}
.pin span { display: grid; text-align: center; line-height: 1.25 }
.pin.count span { bottom: 100% }
.pin.moment { color: var(--primary-text) }
.pin.moment span { top: 100% }

.mark {
  position: absolute;
  z-index: 2;
  top: 50%;
  width: 2px;
  height: 1.25rem;
  translate: -50%;
  color: var(--input);
  background: currentColor;
}
.mark::after {
  content: "";
  position: absolute;
  left: 50%;
  top: 100%;
  width: 0.65rem;
  height: 0.65rem;
  translate: -50% -50%;
  border: 2px solid;
  border-radius: 50%;
  background: var(--card);
}
.mark span {
  top: 1.7rem;
  padding-inline: 0.2rem;
  border-radius: 0.25rem;
  line-height: 1.3;
  background: var(--card);
  font-weight: 600;
  color: var(--muted-foreground);
}
.mark.up { top: auto; bottom: 50% }
.mark.up::after { top: 0 }
.mark.up span { top: auto; bottom: 1.7rem }
.mark.applied, .mark.applied span { color: var(--primary-text) }
.mark.applied::after { background: currentColor }

figcaption {
  justify-content: center;
  gap: 0.25rem 1.25rem;
  font-size: 0.8rem;
  color: var(--muted-foreground);
}
.key::before {
  content: "";
  display: inline-block;
  width: 0.65rem;
  height: 0.65rem;
  margin-inline-end: 0.4rem;
  border: 2px solid var(--input);
  border-radius: 50%;
}
.key.used::before { border: 0; background: var(--primary-text) }
.key.near::before { border: 0; border-radius: 0 }
