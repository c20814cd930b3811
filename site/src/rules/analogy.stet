// Brings a comparison to a scale that a child can picture.
import big
import ./ladder { Ladder }
import ./length { Unit }
import ./thing { Thing }
import ./wording { System, mid_sentence, size_text }

table Relation | words: Str {
  about        | "about the size of"
  more         | "more than"
  less         | "less than"
}

const pea = Unit.centimeter.length()

// Says how large `whole` would be if `part` were a pea. Returns none if they're near enough in size
// that the picture says it all.
pub fn pea_analogy(part: Thing, whole: Thing, ladder: Ladder, system: System) -> Text? {
  if whole.length.is_at_most(part.length.tenfold()) { return none }
  scaled = pea.enlarged(whole.length, part.length)
  named = ladder.rungs[try nearest_rung(part, whole, ladder.rungs)]
  "If {mid_sentence(part.entry.name)} were the size of a pea, {mid_sentence(whole.entry.name)}"
    + " would measure {size_text(scaled, system)}."
    + " That's {Gap(part, whole, named).relation().words} {mid_sentence(named.entry.name)}."
}

// The scaled size, and that of another thing. Both are multiplied by the part's length, so that
// nothing has to be divided or rounded.
type Gap { scaled: big.Integer, other: big.Integer }
  claim @scaled.value() > 0 and @other.value() > 0

fn Gap.new(part: Thing, whole: Thing, other: Thing) -> Gap {
  // A centimeter is 10^73 ticks.
  claim result.scaled.value() == whole.length.value() * big.power(10, 73)
  claim result.other.value() == other.length.value() * part.length.value()

  Gap {
    scaled: whole.length.ticks.mul(pea.ticks),
    other: other.length.ticks.mul(part.length.ticks),
  }
}

spec fn Gap.high(self) -> Int { max(@scaled.value(), @other.value()) }

spec fn Gap.low(self) -> Int { min(@scaled.value(), @other.value()) }

fn Gap.in_order(self) -> (big.Integer, big.Integer) {
  claim result.0.value() == @low() and result.1.value() == @high()

  if @scaled.compare(@other) <= 0 { (@scaled, @other) } else { (@other, @scaled) }
}

fn Gap.relation(self) -> Relation {
  claim (result == :about) == (10 * @high() <= 11 * @low())
  claim if result == :more { @scaled.value() > @other.value() }
  claim if result == :less { @scaled.value() < @other.value() }

  if @scaled.mul_int(10).compare(@other.mul_int(11)) > 0 { return :more }
  if @other.mul_int(10).compare(@scaled.mul_int(11)) > 0 { return :less }
  :about
}

// Whether its larger size is fewer times its smaller than the rival's is.
fn Gap.is_narrower(self, rival: Gap) -> Bool {
  claim result == (@high() * rival.low() < rival.high() * @low())

  ((low, high), (rival_low, rival_high)) = (@in_order(), rival.in_order())
  high.mul(rival_low).compare(rival_high.mul(low)) < 0
}

fn nearest_rung(part: Thing, whole: Thing, rungs: [Thing]) -> Size? {
  claim if result is some(best) {
    best < rungs.size and rungs[best].id != part.id and rungs[best].id != whole.id
  }

  // Apart from those two, nothing is nearer, and nothing before it is as near.
  claim every at, rung in rungs {
    rung.id == part.id
      or rung.id == whole.id
      or (result is some(best) and beats(part, whole, rungs, best, at))
  }

  var nearest: Size? = none
  for at, rung in rungs {
    if rung.id == part.id or rung.id == whole.id { continue }
    if nearest is some(best)
        and not Gap(part, whole, rung).is_narrower(Gap(part, whole, rungs[best])) {
      continue
    }

    nearest = at
  }

  nearest
}

spec fn beats(part: Thing, whole: Thing, rungs: [Thing], best: Int, at: Int) -> Bool {
  (ours, theirs) = (Gap(part, whole, rungs[best]), Gap(part, whole, rungs[at]))
  if at < best { ours.is_narrower(theirs) } else { not theirs.is_narrower(ours) }
}
