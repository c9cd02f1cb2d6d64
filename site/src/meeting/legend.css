.legend { display: flex; flex-wrap: wrap; justify-content: center; gap: 2px clamp(6px, 2.5vw - 26px, 16px); margin: 0; padding: 0 8px 8px; list-style: none }
li { display: flex; align-items: center; gap: 2px; margin: 0; font-size: .78rem; color: var(--muted-foreground) }

/* A swatch keeps its colors in high contrast, as the drawing does. */
.swatch { forced-color-adjust: none; width: 16px; height: 13px; margin-right: 2px; border: 1.5px solid var(--scaffold) }
.standing { background: color-mix(in srgb, var(--scaffold) 22%, transparent) }
.missing { border-style: dashed }
