@import "stet/look";

@palette { color: #f0c05a }

:root {
  --font-heading: "Iowan Old Style", "Palatino Linotype", Palatino, Georgia, serif;
  --radius: 0.75rem;
}
