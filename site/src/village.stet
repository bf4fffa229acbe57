import ./division { Raffle }

// The cakes are the same under their icing, which is only there to tell them apart.
pub table Icing | color: Literal | berry: Literal {
  cherry        | "#f59ab2"      | "#c2274d"
  lemon         | "#fbdf68"      | "#e09a12"
  mint          | "#94dfb8"      | "#23875a"
  blueberry     | "#9dbcf7"      | "#3b4fb0"
  orange        | "#fcae6b"      | "#d4571a"
  violet        | "#cfaaf2"      | "#7a3fb5"
  coffee        | "#c9a184"      | "#61391f"
  lime          | "#cde56f"      | "#5f8f17"
  peach         | "#ffd3c2"      | "#e8705a"
}

pub table Winner | title: Str | skin: Literal | hair: Literal | has_long_hair: Bool {
  ada            | "Ada"      | "#f7cfae"     | "#b4502a"     | true
  ben            | "Ben"      | "#a8704a"     | "#2b211e"     | false
  cleo           | "Cleo"     | "#e2ac80"     | "#33241f"     | true
  dev            | "Dev"      | "#c68c5c"     | "#1f1b1d"     | false
  elsie          | "Elsie"    | "#fadcc4"     | "#b9b6b8"     | true
  finn           | "Finn"     | "#f7cfae"     | "#dba63f"     | false
  gita           | "Gita"     | "#bb7f52"     | "#1f1b1d"     | true
  hugo           | "Hugo"     | "#f0c09c"     | "#6b4328"     | false
  ivy            | "Ivy"      | "#96603e"     | "#2b211e"     | true
  joss           | "Joss"     | "#fadcc4"     | "#c8642c"     | false
  kit            | "Kit"      | "#edc79a"     | "#26232b"     | false
  lena           | "Lena"     | "#f7cfae"     | "#e4bd5c"     | true
  mo             | "Mo"       | "#c68c5c"     | "#9d9a9c"     | false
}

pub spec fn has_names_for(raffle: Raffle) -> Bool {
  raffle.cakes <= Icing.all.size and raffle.winners <= Winner.all.size
}

pub fn icing(cake: Int) -> Icing { Icing.all[cake] }

pub fn winner(plate: Int) -> Winner { Winner.all[plate] }
