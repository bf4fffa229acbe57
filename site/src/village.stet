import ./division { Raffle }

// The cakes are the same under their icing, which is only there to tell them apart.
pub table Icing | color: Literal | berry: Literal {
  cherry        | "#f59ab2"      | "#c2274d"
  lemon         | "#fbdf68"      | "#e09a12"
  mint          | "#94dfb8"      | "#23875a"
  blueberry     | "#9dbcf7"      | "#3b4fb0"
  orange        | "#fcae6b"      | "#d4571a"
  violet        | "#cfaaf2"      | "#7a3fb5"
  coffee        | "#c9a184"      | "#61391f"
  lime          | "#cde56f"      | "#5f8f17"
  peach         | "#ffd3c2"      | "#e8705a"
}

pub table Winner | title: Str | their: Str | skin: Literal | hair: Literal | has_long_hair: Bool {
  ada            | "Ada"      | "her"      | "#f7cfae"     | "#b4502a"     | true
  ben            | "Ben"      | "his"      | "#a8704a"     | "#2b211e"     | false
  cleo           | "Cleo"     | "her"      | "#e2ac80"     | "#33241f"     | true
  dev            | "Dev"      | "his"      | "#c68c5c"     | "#1f1b1d"     | false
  elsie          | "Elsie"    | "her"      | "#fadcc4"     | "#b9b6b8"     | true
  finn           | "Finn"     | "his"      | "#f7cfae"     | "#dba63f"     | false
  gita           | "Gita"     | "her"      | "#bb7f52"     | "#1f1b1d"     | true
  hugo           | "Hugo"     | "his"      | "#f0c09c"     | "#6b4328"     | false
  ivy            | "Ivy"      | "her"      | "#96603e"     | "#2b211e"     | true
  joss           | "Joss"     | "their"    | "#fadcc4"     | "#c8642c"     | false
  kit            | "Kit"      | "their"    | "#edc79a"     | "#26232b"     | false
  lena           | "Lena"     | "her"      | "#f7cfae"     | "#e4bd5c"     | true
  mo             | "Mo"       | "their"    | "#c68c5c"     | "#9d9a9c"     | false
}

pub spec fn has_names_for(raffle: Raffle) -> Bool {
  raffle.cakes <= Icing.all.size and raffle.winners <= Winner.all.size
}

pub fn icing(cake: Int) -> Icing { Icing.all[cake] }

pub fn winner(plate: Int) -> Winner { Winner.all[plate] }
