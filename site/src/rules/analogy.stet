// Brings a comparison to a scale that a child can picture.
import big
import ./ladder { Ladder }
import ./length { Unit }
import ./names { mid_sentence }
import ./notation { length_text }
import ./systems { System }
import ./thing { Thing }

table Relation | words: Str {
  about        | "about the size of"
  more         | "more than"
  less         | "less than"
}

const pea = Unit.centimeter.length()

// Says how large `whole` would be if `part` were a pea. Returns none if they're near enough in size
// that the picture says it all.
pub fn pea_analogy(part: Thing, whole: Thing, ladder: Ladder, system: System) -> Text? {
  if whole.length.is_at_most(part.length.tenfold()) { return none }
  scaled = pea.enlarged(whole.length, part.length)
  (named, relation) = try likeness(part, whole, ladder)
  "If {mid_sentence(part.entry)} were the size of a pea, {mid_sentence(whole.entry)}"
    + " would measure {length_text(scaled, system)}."
    + " That's {relation.words} {mid_sentence(named.entry)}."
}

// The thing that the sentence ends with. Every size here is multiplied by the part's length, so
// that nothing has to be divided or rounded.
fn likeness(part: Thing, whole: Thing, ladder: Ladder) -> (Thing, Relation)? {
  // A pea is a centimeter, which is 10^73 ticks.
  spec exact = whole.length.value() * big.power(10, 73)
  spec others = ladder.rungs.filter(rung => rung.id != part.id and rung.id != whole.id)

  claim (result is none) == others.is_empty()
  claim if result is some((named, relation)) { is_true(relation, exact, times(named, part)) }

  // Nothing else is nearer, and nothing that stands before it is as near.
  claim if result is some((named, _)) {
    any best, chosen in others {
      chosen == named and every at, other in others {
        beats(exact, times(chosen, part), times(other, part), at >= best)
      }
    }
  }

  choices = ladder.rungs.filter(rung => rung.id != part.id and rung.id != whole.id)
  if choices.is_empty() { return none }
  scaled = whole.length.ticks.mul(pea.ticks)
  sizes = choices.map(choice => choice.length.ticks.mul(part.length.ticks))
  found = find_nearest(scaled, sizes)
  (choices[found], relate(scaled, sizes[found]))
}

spec fn times(thing: Thing, part: Thing) -> Int { thing.length.value() * part.length.value() }

spec fn is_true(relation: Relation, scaled: Int, size: Int) -> Bool {
  is_close = 10 * max(scaled, size) <= 11 * min(scaled, size)
  match relation {
    :about => is_close
    :more => not is_close and scaled > size
    :less => not is_close and scaled < size
  }
}

// Whether `size` is nearer by ratio to `scaled` than `rival` is.
spec fn beats(scaled: Int, size: Int, rival: Int, wins_tie: Bool) -> Bool {
  (ours, theirs) = (max(scaled, size) * min(scaled, rival), max(scaled, rival) * min(scaled, size))
  ours < theirs or (wins_tie and ours == theirs)
}

fn relate(scaled: big.Integer, size: big.Integer) -> Relation {
  if scaled.mul_int(10).compare(size.mul_int(11)) > 0 { return :more }
  if size.mul_int(10).compare(scaled.mul_int(11)) > 0 { return :less }
  :about
}

fn find_nearest(scaled: big.Integer, sizes: [big.Integer]) -> Int {
  proved require sizes.size > 0 and scaled.value() > 0 and every size in sizes { size.value() > 0 }

  claim 0 <= result < sizes.size
  claim every at, size in sizes {
    beats(scaled.value(), sizes[result].value(), size.value(), at >= result)
  }

  var best = 0
  for at in 1..sizes.size {
    invariant 0 <= best < at
    invariant every i in 0..at {
      beats(scaled.value(), sizes[best].value(), sizes[i].value(), i >= best)
    }

    if is_nearer(scaled, sizes[at], sizes[best]) { best = at }
  }

  best
}

fn is_nearer(scaled: big.Integer, size: big.Integer, rival: big.Integer) -> Bool {
  claim result == beats(scaled.value(), size.value(), rival.value(), false)

  ((low, high), (rival_low, rival_high)) = (in_order(scaled, size), in_order(scaled, rival))
  high.mul(rival_low).compare(rival_high.mul(low)) < 0
}

fn in_order(a: big.Integer, b: big.Integer) -> (big.Integer, big.Integer) {
  if a.compare(b) <= 0 { (a, b) } else { (b, a) }
}
