.timeline {
  display: flex;
  align-items: center;
  gap: 14px;
  padding: 10px 16px;
  border-top: 1px solid var(--line);
}

.play { min-width: 92px }
.clock { min-width: 4em; font-weight: 600; text-align: end }

.track { flex: 1; min-width: 0 }
.track input { display: block; width: 100%; margin: 0 }

/* The margin is half of the slider's thumb, so that a tick lines up with the thumb's middle. */
.ticks { position: relative; margin-inline: 8px }
.ticks span { position: absolute; top: -7px; width: 7px; height: 7px; translate: -50%; rotate: 45deg; background: var(--ink) }
.ticks .first { background: var(--contact); scale: 1.3 }

/* It's a ring, so that first contact shows through it when they're at the same moment. */
.ticks .sight { top: -12px; width: 17px; height: 17px; border: 2px solid var(--sight); border-radius: 50%; background: none }
