@import "stet/look";

@palette { color: #a8402f; gray: warm }

:root {
  --font-heading: "Iowan Old Style", Georgia, "Palatino Linotype", "Liberation Serif", serif;
}

/* Each heirloom has a thread of its own, dark enough for a white letter to be read on it. */
.heirloom-0 { --thread: #bd2f27 }
.heirloom-1 { --thread: #2454a6 }
.heirloom-2 { --thread: #b56f00 }
.heirloom-3 { --thread: #1f7a4d }
