// Brings a comparison to a scale that a child can picture.
import ./ladder { Ladder }
import ./length { Length, Measure, Unit }
import ./ratio { Ratio }
import ./thing { Thing }
import ./wording { System, mid_sentence, size_text }

// Says how large `whole` would be if `part` were a pea, which is taken to be 1 cm across. Returns
// none if they're near enough in size that the picture says it all.
pub fn pea_analogy(part: Thing, whole: Thing, ladder: Ladder, system: System) -> Text? {
  if whole.length.is_at_most(part.length.tenfold()) { return none }
  scaled = Measure { amount: Ratio(whole.length, part.length).amount(), unit: :centimeter }.length()
  passed = try largest_passed(part, whole, scaled, ladder)
  "If {mid_sentence(part.entry.name)} were the size of a pea, {mid_sentence(whole.entry.name)}"
    + " would measure {size_text(scaled, system)}. That's more than {mid_sentence(passed.entry.name)}."
}

// A thing has to be under both the true size and `scaled`, the rounded one that the sentence gives.
fn largest_passed(part: Thing, whole: Thing, scaled: Length, ladder: Ladder) -> read Thing? {
  // It's fewer peas long than the whole is parts long, with nothing rounded.
  claim if result is some(passed) {
    passed.length.value() * part.length.value()
      < whole.length.value() * Unit.centimeter.length().value()
  }

  limit = whole.length.ticks.mul(Unit.centimeter.length().ticks)
  ladder.rungs.last_where(rung => {
    rung.length.ticks.mul(part.length.ticks).compare(limit) < 0
      and not scaled.is_at_most(rung.length)
      and rung.id != part.id
      and rung.id != whole.id
  })
}
