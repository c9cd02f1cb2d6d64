@import "stet/look";

@palette { color: #1f5c99; gray: warm }

:root {
  --radius: 6px;
  --font-size: 15px;
  --font-heading: "Iowan Old Style", "Palatino Linotype", Palatino, Georgia, "Liberation Serif", serif;

  /* The drawing is ink and wash on paper by day, and floodlit by night. */
  --paper: light-dark(#faf6ec, #161c26);
  --ink: light-dark(#7d7160, #8b8a86);
  --stone: light-dark(#ece1c8, #3d3e42);
  --dressed-stone: light-dark(#f6eedb, #4a4a4c);
  --lead: light-dark(#cfd3d0, #2a323d);
  --glass: light-dark(#a9b1b3, #1c2230);
  --oak: light-dark(#b99f7c, #4b3b2a);
  --gilt: light-dark(#b88a1e, #dcb757);
  --shadow: light-dark(#5a482a26, #00000040);

  --scaffold: light-dark(#1f5c99, #7db7f0);
  --scaffold-hatch: repeating-linear-gradient(135deg, var(--scaffold) 0 3px, color-mix(in srgb, var(--scaffold) 45%, transparent) 3px 5px);
  --work: light-dark(#b99b62, #b79a63);
  --danger-ink: light-dark(#b51d28, #ff8a8e);
  --scheduled: light-dark(#23714a, #6fcf9b);
  --returned: light-dark(#8a3fb0, #d5a2f2);
}

.dangerous { --urgency: light-dark(#c21f2b, #ff7075) }
.urgent { --urgency: light-dark(#b85700, #ffa64d) }
.necessary { --urgency: light-dark(#6e5234, #e2cfa8) }
.desirable { --urgency: light-dark(#636d73, #9ba7b0) }

.urgency { color: var(--urgency); font-size: .78rem; font-weight: 700; letter-spacing: .04em; text-transform: uppercase }

/* A repair's title in a table, which leads to the repair. */
.repair { text-align: start }
.repair:hover { text-decoration: underline }

/* A title or remedy that the committee has typed may be one long word. */
.repair, .case, .risks .link, s, dialog.confirm, [role=tooltip] { overflow-wrap: anywhere; white-space: normal }

/* A pin's tooltip covers its neighbors, which have to stay within reach. */
[role=tooltip] { pointer-events: none }

/* In high contrast the look gives what's chosen the text for a highlighted background, which a tile,
   verdict or row doesn't have. So they keep a button's colors, and get a thick frame. */
@media (forced-colors: active) {
  :root {
    --work: ButtonText;
    --scaffold-hatch: repeating-linear-gradient(135deg, ButtonText 0 2px, ButtonFace 2px 5px);
  }

  button.plain:is([aria-current=true], [aria-pressed=true]) {
    forced-color-adjust: auto;
    border: 4px solid Highlight !important;
    background: ButtonFace;
    color: ButtonText;
  }

  /* A bar is nothing but its background, which would be taken away. */
  .work, .access { forced-color-adjust: none }
}
