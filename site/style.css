@import "stet/look";

@palette { color: #a8402f; gray: warm }

:root {
  --font-heading: "Iowan Old Style", Georgia, "Palatino Linotype", "Liberation Serif", serif;
  --stitch: light-dark(#a38c68, #97876d);
  --paper: light-dark(#fffcf5, #272320);
  --seam: light-dark(#dccbaa, #4d4438);
  --well: light-dark(#f2e8d4, #1c1916);
  --chosen: light-dark(#33261c, #ffe9a8);
  --weave: light-dark(rgb(120 85 40 / 0.04), rgb(255 235 200 / 0.018));
}

h2, h3 { font-family: var(--font-heading) }

/* The wall behind the quilt is linen. */
body {
  min-height: 100dvh;
  background:
    repeating-linear-gradient(0deg, var(--weave) 0 1px, transparent 1px 4px),
    repeating-linear-gradient(90deg, var(--weave) 0 1px, transparent 1px 4px),
    light-dark(#ebe0cb, #191715);
}

/* Each heirloom has a thread of its own, dark enough for a white letter to be read on it. */
.heirloom-0 { --thread: #bd2f27 }
.heirloom-1 { --thread: #2454a6 }
.heirloom-2 { --thread: #b06a00 }
.heirloom-3 { --thread: #1f7a4d }


/* A made family's surname or riddle can be one long word. */
h2, p, .toast { overflow-wrap: anywhere }
