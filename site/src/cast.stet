// The guests. Their names begin with different letters, and each has her own color and outline, so
// that nobody has to tell them apart by color alone.
import ./party { Guest }

pub type Dress = gown | tailcoat

pub table Character | title: Str | dress: Dress | color: Literal | skin: Literal | hair: Literal {
  ada               | "Ada"      | :gown        | "#ef5a5f"      | "#f6cfb0"     | "#5b3220"
  basil             | "Basil"    | :tailcoat    | "#5b8ff0"      | "#eab996"     | "#3b2a22"
  cleo              | "Cleo"     | :gown        | "#35c2a6"      | "#d9a173"     | "#1d1620"
  dev               | "Dev"      | :tailcoat    | "#f2923c"      | "#b57a4e"     | "#241a18"
  esme              | "Esme"     | :gown        | "#ab7df0"      | "#8d5a3b"     | "#201518"
  felix             | "Felix"    | :tailcoat    | "#62b553"      | "#f9d9c0"     | "#d2622a"
  gigi              | "Gigi"     | :gown        | "#f79ac8"      | "#f3c9a5"     | "#e9c468"
  hugo              | "Hugo"     | :tailcoat    | "#e9e2d4"      | "#7c4c32"     | "#9a96a3"
  iris              | "Iris"     | :gown        | "#8fd8f5"      | "#f1d2bc"     | "#cfd0dc"
  jude              | "Jude"     | :tailcoat    | "#c9cf4a"      | "#e2b184"     | "#2d2226"
}

pub fn character_of(guest: Guest) -> Character { Character.all[guest] }

pub fn name_of(guest: Guest) -> Text { character_of(guest).title }
