@import "stet/look";

@palette { color: #f0c05a }

/* The page is always dark. Gold is the secret's color, and coral is the player's mistake. */
.dark {
  --gold: #f5c95f;
  --coral: #ff8f8f;
  --background: #170f21;
  --foreground: #f7f0e4;
  --card: #241932;
  --popover: #2d2040;
  --muted: #33254a;
  --secondary: #382a50;
  --accent: #3b2c54;
  --muted-foreground: #c3b5d1;
  --border: #403156;
  --primary: var(--gold);
  --primary-text: #f5c95f;
  --primary-foreground: #2a1a26;
  --font-heading: "Iowan Old Style", "Palatino Linotype", Palatino, Georgia, serif;
  --radius: 0.75rem;
}

html { scrollbar-gutter: stable }
h2 { font-family: var(--font-heading) }

.panel { background: var(--card); border: 1px solid var(--border); border-radius: 1rem }
