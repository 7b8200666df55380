// The tests' own fractions, worked as at school. They share no arithmetic with fractions.stet.
import big { Integer }

pub data Ratio { above: Integer, below: Integer }

pub fn ratio(above: Int, below: Int = 1) -> Ratio {
  reduced(Integer.from_int(above), Integer.from_int(below))
}

fn reduced(above: Integer, below: Integer) -> Ratio {
  common = above.magnitude.gcd(below.magnitude).to_integer()
  Ratio {
    above: above.div_rem_floor(common)?.quotient else panic("it's divided by 0"),
    below: below.div_rem_floor(common)?.quotient else panic("it's divided by 0"),
  }
}

pub fn Ratio.plus(self, other: Ratio) -> Ratio {
  reduced(@above.mul(other.below).add(other.above.mul(@below)), @below.mul(other.below))
}

pub fn Ratio.times(self, other: Ratio) -> Ratio {
  reduced(@above.mul(other.above), @below.mul(other.below))
}

pub fn Ratio.minus(self, other: Ratio) -> Ratio { @plus(other.times(ratio(-1))) }

pub fn Ratio.over(self, other: Ratio) -> Ratio {
  reduced(@above.mul(other.below), @below.mul(other.above))
}

pub fn least(a: Ratio, b: Ratio) -> Ratio {
  if a.minus(b).above.negative { a } else { b }
}

pub fn written(of: Ratio) -> Text { "{of.above}/{of.below}".trim_suffix("/1") }

// Reads a share as it's printed, such as "1/6", "0" or "0.167".
pub fn read_ratio(text: Str) -> Ratio {
  (above, below) = text.cut('/')
  (before, after) = above.cut('.')
  digits = Integer.parse_decimal(before + (after else "")) else panic("{text} isn't a share")
  divisor = Integer.parse_decimal(below else "1") else panic("{text} isn't a share")
  reduced(digits, divisor.mul_int(10.pow(after?.size else 0)))
}
