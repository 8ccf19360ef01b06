// Arithmetic with no rounding and no limits, which the tests judge the package by.
import big { Integer }

// The number mantissa * 2^exponent.
pub type Exact { mantissa: Integer, exponent: Int }

pub fn Exact.new(float: F64) -> Exact {
  (fraction, exponent) = float.frexp()
  mantissa = Integer.from_float(fraction.ldexp(53)) else panic("the float isn't finite")
  Exact { mantissa, exponent: exponent - 53 }
}

pub fn Exact.plus(self, other: Exact) -> Exact {
  exponent = min(@exponent, other.exponent)
  left = @mantissa.shl(@exponent - exponent)
  Exact { mantissa: left.add(other.mantissa.shl(other.exponent - exponent)), exponent }
}

pub fn Exact.minus(self, other: Exact) -> Exact {
  @plus(Exact { mantissa: other.mantissa.neg(), exponent: other.exponent })
}

pub fn Exact.times(self, other: Exact) -> Exact {
  Exact { mantissa: @mantissa.mul(other.mantissa), exponent: @exponent + other.exponent }
}

pub fn Exact.ldexp(self, n: Int) -> Exact { Exact { ..self, exponent: @exponent + n } }

pub fn Exact.distance(self, other: Exact) -> Exact {
  difference = @minus(other)
  Exact { mantissa: difference.mantissa.abs(), exponent: difference.exponent }
}

pub fn Exact.compare(self, other: Exact) -> Int { @minus(other).mantissa.sign() }

pub fn Exact.min(self, other: Exact) -> Exact {
  if @compare(other) <= 0 { self } else { other }
}

pub fn Exact.max(self, other: Exact) -> Exact {
  if @compare(other) >= 0 { self } else { other }
}

pub fn Exact.is_zero(self) -> Bool { @mantissa.is_zero() }

pub fn Exact.is_within(self, bound: F64, float: F64) -> Bool {
  bound == F64.infinity() or @distance(Exact(float)).compare(Exact(bound)) <= 0
}

pub fn exactly(floats: [F64]) -> List<Exact> { floats.map(float => Exact(float)) }

pub fn sums(a: [Exact], b: [Exact]) -> List<Exact> { List.filled_by(a.size, i => a[i].plus(b[i])) }

pub fn products(a: [Exact], b: [Exact]) -> List<Exact> {
  List.filled_by(a.size, i => a[i].times(b[i]))
}

pub fn multiples(numbers: [Exact], gain: F64) -> List<Exact> {
  numbers.map(number => number.times(Exact(gain)))
}

pub fn total(numbers: [Exact]) -> Exact {
  var sum = Exact(0.0)
  for number in numbers { sum = sum.plus(number) }
  sum
}
