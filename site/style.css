@import "stet/look";

@palette { color: #a8321f; gray: warm }

/* The inks that the packet is printed in. */
:root {
  --paper: #f3e7c9;
  --ink: #25211f;
  --red: #a8321f;
  --sea: #0f3b48;
  --shell: #fbf3df;
  --unripe: #a9d36a;
}

/* Each arm's crop has its own color. */
.low { --crop: #f0714b }
.high { --crop: #f7c23c }

.scene { display: block; width: 100%; background: var(--sea) }
