// Heat and water are counted in tiny whole units, so that moving them about can't round any away.
// Floats decide how much to move, and remember what's too small to book yet.

// Joules per square metre of the Earth's surface.
pub type Joules = Int

// Millimetres of global sea level, to the nanometre. Water is measured by the rise it would cause.
pub type Mm = Decimal(6)

// A study's numbers combined into one that's too large to count.
pub data TooLarge {}

pub TooLarge is Shown {
  fn text(self) -> Text { "its results are too large to count" }
}

pub fn joules(amount: F64) -> Joules { amount.round().to_int() else fail TooLarge {} }

pub fn mm(height: F64) -> Mm {
  Mm.units((height * 1e6).round().to_int() else fail TooLarge {})
}

pub fn float_mm(height: Mm) -> F64 { F64(height.units) / 1e6 }

// A float as every table and report prints it: to six places, with no sign if it shows as zero.
pub fn fixed(number: F64) -> Text {
  text = number.to_fixed(6)
  if text == "-0.000000" { "0.000000" } else { text }
}

expect mm(-1.2345678) == -1.234568
expect float_mm(2.5) == 2.5
expect mm(1e13) fails TooLarge {}
expect joules(F64.nan()) fails TooLarge {}

test fixed {
  -0.0     => "0.000000"
  -4.99e-7 => "0.000000"
  -5.01e-7 => "-0.000001"
  -10.0    => "-10.000000"
}
