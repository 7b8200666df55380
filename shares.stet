// The share of the parcel that a deed states.

// A fraction above 0 and at most 1. Make one with `Share.of`. It's in lowest terms, so that `==`
// compares values. It mustn't be Ordered, since `<` would then go by the fields and not by size.
pub data Share { numerator: Int, denominator: Int }
  where 0 < numerator <= denominator and numerator.gcd(denominator) == 1

pub const whole_parcel = Share { numerator: 1, denominator: 1 }

// Whether it's the smaller share. To sort by size, use `shares.sort_with((a, b) => a.is_below(b))`.
pub fn Share.is_below(self, other: Share) -> Bool {
  claim result == (@numerator * other.denominator < other.numerator * @denominator)

  i128(@numerator) * i128(other.denominator) < i128(other.numerator) * i128(@denominator)
}

pub Share is Shown {
  fn text(self) -> Text {
    if self == whole_parcel { "1" } else { "{@numerator}/{@denominator}" }
  }
}

// A caller who saves deeds, as JSON or otherwise, gets a share as its text.
pub Share is FromText {
  fn read(text: Str) -> Share? {
    (above, below) = text.cut('/')
    Share.of(try above.to_int(), try (below else "1").to_int()) catch _ { none }
  }
}

pub data InvalidShare { numerator: Int, denominator: Int }

pub InvalidShare is Shown {
  fn text(self) -> Text {
    "a share has to be above 0 and at most 1, and {@numerator}/{@denominator} isn't"
  }
}

pub fn Share.of(numerator: Int, denominator: Int) -> Share fails InvalidShare {
  claim succeeds == (0 < numerator <= denominator)
  claim if succeeds {
    result.numerator * denominator == numerator * result.denominator
  }

  if not (0 < numerator <= denominator) { fail InvalidShare { numerator, denominator } }
  common = numerator.gcd(denominator)
  proof nothing_is_left_in_common(numerator, denominator)
  Share { numerator: numerator / common, denominator: denominator / common }
}

proof fn nothing_is_left_in_common(a: Int, b: Int) {
  require 0 < a <= b <= Int.max_value()

  spec common = a.gcd(b)
  claim 0 < a / common <= b / common and (a / common).gcd(b / common) == 1

  prove a == a / common * common and b == b / common * common
  spec more = (a / common).gcd(b / common)
  prove a == a / common / more * (more * common) and b == b / common / more * (more * common)
  prove a % (more * common) == 0 and b % (more * common) == 0
}
