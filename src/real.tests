// The model's numbers, which have 150 decimals. Two that agree to 100 count as equal, which is far
// above the model's own error, and far below the width of bounds that keep 40 digits. So the model
// sees bounds that only just miss, and knows a tie even when it's reached through square roots.
import big { Integer }

const one = Integer.from_int(10).pow(150)
const margin = Integer.from_int(10).pow(50)

pub type Real { scaled: Integer }

pub fn Real.new(whole: Int) -> Real { Real { scaled: one.mul_int(whole) } }

pub fn Real.ratio(top: Integer, bottom: Integer) -> Real {
  Real { scaled: divide(top.mul(one), bottom) }
}

fn divide(top: Integer, bottom: Integer) -> Integer {
  top.div_rounded(bottom, :floor) else panic("the model never divides by zero")
}

pub fn Real.plus(self, other: Real) -> Real { Real { scaled: @scaled.add(other.scaled) } }

pub fn Real.minus(self, other: Real) -> Real { Real { scaled: @scaled.sub(other.scaled) } }

pub fn Real.times(self, other: Real) -> Real {
  Real { scaled: divide(@scaled.mul(other.scaled), one) }
}

pub fn Real.over(self, other: Real) -> Real { Real.ratio(@scaled, other.scaled) }

pub fn Real.abs(self) -> Real { Real { scaled: @scaled.abs() } }

pub fn Real.sign(self) -> Int {
  if @scaled.abs().compare(margin) < 0 { 0 } else { @scaled.sign() }
}

pub fn Real.compare(self, other: Real) -> Int { @minus(other).sign() }

pub fn sum(terms: [Real]) -> Real {
  var total = Real(0)
  for term in terms { total = total.plus(term) }
  total
}

pub fn mean(terms: [Real]) -> Real { sum(terms).over(Real(terms.size)) }

// Newton's method, from the arithmetic mean.
pub fn geometric_mean(factors: [Real]) -> Real {
  var root = mean(factors)
  loop {
    var other_side = copy factors[0]
    for factor in factors[1..] { other_side = other_side.times(factor).over(root) }
    step = other_side.minus(root).over(Real(factors.size))
    root = root.plus(step)
    if step.sign() == 0 { return root }
  }
}

// One in the last of this many decimals.
pub fn unit(decimals: Size) -> Real {
  Real.ratio(Integer.from_int(1), Integer.from_int(10).pow(decimals))
}

pub fn Real.rounded_down(self, decimals: Size) -> Real {
  step = unit(decimals).scaled
  Real { scaled: divide(@scaled.add(margin), step).mul(step) }
}

// A tie goes away from zero.
pub fn Real.rounded(self, decimals: Size) -> Real {
  @abs().plus(unit(decimals).over(Real(2))).rounded_down(decimals).times(Real(@sign()))
}

pub fn Real.digits(self, decimals: Size) -> Text {
  units = divide(@rounded(decimals).scaled, unit(decimals).scaled)
  all = units.abs().decimal().pad_start(decimals + 1, '0')
  point = all.size - decimals
  "{if units.negative { "-" } else { "" }}{all[..point]}.{all[point..]}".trim_suffix(".")
}

test "a geometric mean is right to 100 decimals" {
  digits = "141421356237309504880168872420969807856967187537694"
    + "80731766797379907324784621070388503875343276415727"
  known = Integer.parse_decimal(digits) else panic("these are digits")
  expect geometric_mean([Real(1), Real(2)])
      .compare(Real.ratio(known, Integer.from_int(10).pow(100)))
    == 0
  expect geometric_mean([Real(1), Real(8), Real(27_000)]).compare(Real(60)) == 0
}

test "a tie is still a tie after a detour through a root, and a near miss isn't one" {
  root = geometric_mean([Real(1), Real(each(2, 3, 5))])
  tie = Real(1).over(root).over(Real(4)).times(root)
  expect tie.digits(1) == "0.3" and Real(0).minus(tie).digits(1) == "-0.3"
  expect tie.minus(unit(99)).digits(1) == "0.2"
  expect Real(0).minus(tie).digits(0) == "0"
}
