// Units and exact lengths. Every length is a whole number of one tiny tick, so comparing two never
// rounds, whichever units they were typed in.
import big
import json { Json }
import ./amount { Amount, max_exponent }

const meter: i128 = 1_000_000_000_000_000

// Each of these is exact, by the unit's definition.
pub table Unit      | label: Str           | symbol: Str   | femtometers: i128 {
  femtometer        | "femtometers"        | "fm"          | 1
  picometer         | "picometers"         | "pm"          | 1_000
  nanometer         | "nanometers"         | "nm"          | 1_000_000
  micrometer        | "micrometers"        | "µm"          | meter / 1_000_000
  millimeter        | "millimeters"        | "mm"          | meter / 1_000
  centimeter        | "centimeters"        | "cm"          | meter / 100
  meter             | "meters"             | "m"           | meter
  kilometer         | "kilometers"         | "km"          | meter * 1_000
  inch              | "inches"             | "in"          | meter * 254 / 10_000
  foot              | "feet"               | "ft"          | meter * 3_048 / 10_000
  yard              | "yards"              | "yd"          | meter * 9_144 / 10_000
  mile              | "miles"              | "mi"          | meter * 1_609_344 / 1_000
  astronomical_unit | "astronomical units" | "AU"          | meter * 149_597_870_700
  light_year        | "light-years"        | "light-years" | meter * 9_460_730_472_580_800
}

// A size as someone gives it, such as 2 feet.
pub data Measure { amount: Amount, unit: Unit }
pub Measure is Json

// A tick is 10^-60 femtometers, which is the least that a Measure can say.
pub type Length { pub readonly ticks: big.Integer }
  claim @ticks.value() > 0

pub spec fn Length.value(self) -> Int { @ticks.value() }

// What a measure means, in ticks.
pub spec fn Measure.value(self) -> Int {
  big.power(10, @amount.exponent + max_exponent) * @amount.digits * @unit.femtometers
}

pub fn Measure.length(self) -> Length {
  claim result.value() == @value()

  scaled = power_of_ten(@amount.exponent + max_exponent).mul_int(@amount.digits)
  Length { ticks: scaled.mul(big.Integer.from_i128(@unit.femtometers)) }
}

// The length of 10^power of this unit.
pub fn Unit.length(self, power: amount.Exponent = 0) -> Length {
  Measure { amount: Amount { digits: 1, exponent: power }, unit: self }.length()
}

fn power_of_ten(exponent: Size) -> big.Integer {
  claim result.value() == big.power(10, exponent) and result.value() > 0

  big.Integer.from_int(10).pow(exponent)
}

pub fn Length.is_at_most(self, other: Length) -> Bool {
  claim result == (@value() <= other.value())

  @ticks.compare(other.ticks) <= 0
}

pub fn Length.is_less_than(self, other: Length) -> Bool { not other.is_at_most(self) }

pub fn Length.tenfold(self) -> Length {
  claim result.value() == 10 * @value()

  Length { ticks: @ticks.mul_int(10) }
}

pub fn Length.minus(self, smaller: Length) -> Length {
  require not @is_at_most(smaller)

  claim result.value() == @value() - smaller.value()

  Length { ticks: @ticks.sub(smaller.ticks) }
}

// This length, `whole / part` times over. It drops any fraction of a tick, which can't change how
// it's rounded in any unit.
pub fn Length.enlarged(self, whole: Length, part: Length) -> Length {
  require part.is_at_most(whole)

  claim 0 <= @value() * whole.value() - result.value() * part.value() < part.value()

  division = @ticks.mul(whole.ticks).div_rem_floor(part.ticks) else panic("a length is never zero")
  Length { ticks: division.quotient }
}

const ticks_per_meter = Unit.meter.length().ticks

// The nearest float, which is for drawing and never for ordering. The library's division has no
// claims, so its answer is checked on every call.
pub fn Length.meters(self) -> F64 {
  claim @rounds_to(result)

  meters = @ticks.divide_to_float(ticks_per_meter) else panic("every length fits in a float")
  if not @is_rounded_as(meters) { panic("the division didn't give the nearest float") }
  meters
}

// Whether a float is within half of its own last bit of this length. A positive float's bits spell
// mantissa × 2^power, and both sides are scaled up to whole numbers.
pub spec fn Length.rounds_to(self, meters: F64) -> Bool {
  mantissa = (1 << 52) + Int(meters.bits()) % (1 << 52)
  power = Int(meters.bits()) / (1 << 52) - 1075
  last_bit = big.power(10, 75) * big.power(2, power)
  error = mantissa * last_bit - @value() * big.power(2, -power)
  F64.smallest_normal() <= meters <= F64.max_value() and 2 * error.abs() <= last_bit
}

fn Length.is_rounded_as(self, meters: F64) -> Bool {
  claim result == @rounds_to(meters)

  if not (F64.smallest_normal() <= meters <= F64.max_value()) { return false }
  mantissa = (1 << 52) + Int(meters.bits() % (1 << 52))
  power = Int(meters.bits() / (1 << 52)) - 1075
  last_bit = ticks_per_meter.shl(max(power, 0))
  error = last_bit.mul_int(mantissa).sub(@ticks.shl(max(-power, 0)))
  error.abs().mul_int(2).compare(last_bit) <= 0
}

// Whatever units two sizes are given in, they compare as their true lengths do.
pub proof fn units_keep_order(a: Measure, b: Measure) {
  claim a.length().is_at_most(b.length()) == (a.value() <= b.value())
}
