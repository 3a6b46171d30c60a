@import "stet/look";

@palette { color: #17695f; gray: warm }

/* The game is paper shapes on a green cutting mat. */
:root {
  --font-size: 16px;
  --font-heading: "Iowan Old Style", "Palatino Linotype", Palatino, Georgia, "Liberation Serif", serif;
  --radius: 10px;
  --paper: light-dark(#f7f1e5, #151a19);
  --panel: light-dark(#fffdf8, #202725);
  --mat: light-dark(#2b7a6f, #22625a);
  --border: light-dark(#d9cfba, #39423f);
  --ink: #0c2527;
  --gold: #ffd45e;
  --hint: #a4ff2e;
}

h2 { font-family: var(--font-heading) }
body { background: var(--paper) }

/* A piece's color tells its family, and gets lighter each time that it's split. */
.family-chair { --large: #ee5a3c; --medium: #f9963d; --small: #ffd873 }
.family-boat { --large: #3c83ee; --medium: #5fc0f5; --small: #cdf1fb }
.family-boot { --large: #8a62e8; --medium: #b99bf7; --small: #e6dbff }
.family-mitten { --large: #e8437a; --medium: #fb8795; --small: #ffcdb8 }
.family-sphinx { --large: #d18a1f; --medium: #efc13f; --small: #fbefb0 }
.scale-large { --piece: var(--large) }
.scale-medium { --piece: var(--medium) }
.scale-small { --piece: var(--small) }

.face { fill: var(--piece); stroke: var(--ink); stroke-width: 0.09; stroke-linejoin: round }
.silhouette { fill: var(--ink); stroke: #bfe8dc; stroke-width: 0.07; stroke-linejoin: round }
.thumbnail { display: block; width: 100%; border-radius: 12px; background: var(--mat) }
.dissection { display: block; overflow: visible }
