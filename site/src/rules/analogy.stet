// Brings a comparison to a scale that a child can picture.
import ./ladder { Ladder }
import ./length { Measure }
import ./ratio { Ratio }
import ./thing { Thing }
import ./wording { System, mid_sentence, size_text }

// Says how large `whole` would be if `part` were a pea, which is taken to be 1 cm across. Returns
// none if they're near enough in size that the picture says it all.
pub fn pea_analogy(part: Thing, whole: Thing, ladder: Ladder, system: System) -> Text? {
  if whole.length.is_at_most(part.length.tenfold()) { return none }
  scaled = Measure { amount: Ratio(whole.length, part.length).amount(), unit: :centimeter }.length()
  passed = try ladder.rungs.last_where(
    rung => not scaled.is_at_most(rung.length) and rung.id != part.id and rung.id != whole.id
  )
  "If {mid_sentence(part.entry.name)} were the size of a pea, {mid_sentence(whole.entry.name)}"
    + " would measure {size_text(scaled, system)}. That's more than {mid_sentence(passed.entry.name)}."
}
