@import "stet/look";

@palette { color: #27507c; gray: warm }

:root {
  --radius: 6px;
  --font-heading: "Iowan Old Style", Charter, Georgia, "Liberation Serif", serif;
  --closed-day: repeating-linear-gradient(135deg, var(--accent) 0 1px, var(--muted) 1px 5px);
}
