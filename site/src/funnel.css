.outside {
  position: absolute;
  inset-block: 0;
  background: repeating-linear-gradient(135deg, color-mix(in srgb, var(--ink) 10%, transparent) 0 1px, transparent 1px 8px)
    color-mix(in srgb, var(--paper) 60%, transparent);
  pointer-events: none;
}

.wall {
  position: absolute;
  inset-block: 0;
  width: 4px;
  translate: -50%;
  background: var(--brass);
  cursor: grab;
  pointer-events: auto;
}

.gap {
  position: absolute;
  inset-block: 0;
  border-inline: 1px solid var(--brass);
  background: color-mix(in srgb, var(--brass) 16%, transparent);
  pointer-events: none;
}

.grip {
  bottom: 0.75rem;
  width: 26px;
  margin-left: -13px;
  padding-block: 0.3rem;
  border: 1.5px solid #6b4a00;
  border-radius: 5px;
  background: var(--brass);
  color: #26221d;
  font-weight: 700;
  text-align: center;
}

.funnel { height: 5.5rem }
.tier { position: relative }
.tier.ahead { opacity: 0.15 }
.tier.halved { --tone: var(--brass) }

.span {
  position: absolute;
  inset-block: 10%;
  border-radius: 2px;
  background: color-mix(in srgb, var(--tone) 45%, transparent);
}

.mark {
  position: absolute;
  inset-block: 0;
  width: 4px;
  translate: -50%;
  background: var(--tone);
}
