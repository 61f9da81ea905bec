// What the tests of several modules share.
import ./bounds { Bounds }
import ./fraction { Fraction }
import ./period { Period }

// Reads a decimal, which may have a minus sign.
pub fn number(text: Str) -> Fraction {
  size = Fraction.parse(text.trim_prefix("-")) else panic("a test's number is a decimal")
  if text.starts_with("-") { size.negated() } else { size }
}

pub fn ratio(numerator: Int, denominator: Int) -> Fraction {
  Fraction.whole(numerator).over(Fraction.whole(denominator))
}

pub fn between(low: Str, high: Str) -> Bounds { Bounds { low: number(low), high: number(high) } }

pub fn exact(value: Str) -> Bounds { between(value, value) }

pub fn when(text: Str) -> Period { Period.parse(text) else panic("a test's period is valid") }
