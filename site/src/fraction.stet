// Exact fractions of a cake, for showing and comparing sizes.
import json { Json }

// Nothing on the page is cut finer than this, which keeps every product far from overflow.
pub const finest = 1_000_000

pub type Top = Int where 0 <= it <= finest
pub type Bottom = Int where 1 <= it <= finest

pub data Fraction { top: Top, bottom: Bottom }
pub Fraction is Json

// Gives top/bottom in its lowest terms.
pub fn Fraction.new(top: Top, bottom: Bottom) -> Fraction {
  claim result.top * bottom == top * result.bottom
  claim Int(result.top).gcd(result.bottom) == 1

  common = Int(top).gcd(bottom)

  // Any factor that was left would make a larger common one.
  spec rest = Int(top / common).gcd(bottom / common)
  prove top % (common * rest) == 0 and bottom % (common * rest) == 0
  Fraction { top: top / common, bottom: bottom / common }
}

pub fn Fraction.is_below(self, other: Fraction) -> Bool {
  claim result == (@top * other.bottom < other.top * @bottom)

  Int(@top) * other.bottom < Int(other.top) * @bottom
}

// Whether the fraction is exactly this many crumbs, of a cake that has `whole` of them.
pub spec fn is_exactly(size: Fraction, crumbs: Int, whole: Int) -> Bool {
  whole > 0 and size.top * whole == crumbs * size.bottom
}

// However finely a cake is crumbled, the lower of two fractions is the one with fewer crumbs.
pub proof fn fewer_crumbs_are_below(
  one: Fraction,
  other: Fraction,
  crumbs: Int,
  other_crumbs: Int,
  whole: Int,
) {
  require is_exactly(one, crumbs, whole) and is_exactly(other, other_crumbs, whole)
  claim one.is_below(other) == (crumbs < other_crumbs)
}

// Compares two scores. Any score is better than none.
pub spec fn is_at_least(score: Fraction?, floor: Fraction?) -> Bool {
  if floor is some(low) {
    score is some(high) and high.top * low.bottom >= low.top * high.bottom
  }
}

// Any two scores can be ranked, and the ranking chains, so a best can't creep down.
pub proof fn is_in_order(high: Fraction?, middle: Fraction?, low: Fraction?) {
  claim is_at_least(high, low) or is_at_least(low, high)
  claim if is_at_least(high, middle) and is_at_least(middle, low) { is_at_least(high, low) }
}

pub fn Fraction.text(self) -> Text {
  if @bottom == 1 { "{@top}" } else { "{@top}/{@bottom}" }
}

expect Fraction(10, 42).text() == "5/21"
expect Fraction(42, 42).text() == "1" and Fraction(0, 42).text() == "0"
expect Fraction(3, 14).is_below(Fraction(5, 21)) and not Fraction(5, 21).is_below(Fraction(3, 14))
expect not Fraction(1, 4).is_below(Fraction { top: 2, bottom: 8 })
