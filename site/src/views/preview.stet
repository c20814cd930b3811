// Shows what a draft would stand beside, as it's typed.
import ../art/figures { Figure }
import ../rules/draft { Draft }
import ../rules/lineup { line_up }
import ../rules/names { mid_sentence }
import ../rules/roster { Snapshot }
import ../rules/thing { Entry, Thing }
import ../state/classroom

data Company { things: List<Thing>, sentence: Text }

// Returns none until the draft has a size that's on the ladder.
fn company_of(typed: Draft, replaces: Snapshot?) -> Company? {
  measure = typed.measure() catch _ { return none }
  entry = Entry { name: "It", measure, shape: typed.shape(), color: typed.color() }
  (ladder, id) = classroom.try_out(replaces, entry)
  rung = try ladder.rung_of(id)
  things = ladder.rungs[max(rung - 1, 0)..min(rung + 2, ladder.rungs.size)]
  names = things.filter(thing => thing.id != id).map(thing => mid_sentence(thing.entry))
  place = if names.size == 2 { "between" } else { "beside" }
  Company { things, sentence: "It will stand {place} {names.join(" and ")}." }
}

pub view Preview(typed: Draft, replaces: Snapshot?) {
  <figure>
    if company_of(typed, replaces) is some(company) {
      <Group things={company.things}/>
      <figcaption>{company.sentence}</figcaption>
    } else {
      <figcaption>"Type its size to see what it will stand beside."</figcaption>
    }
  </figure>
}

view Group(things: List<Thing>) {
  live places = line_up(things)
  live scale = 100.0 / @places[@places.size - 1].right()
  live height = @scale * (@places.map(place => place.height).max() else 0.0)

  <svg viewBox="0 {-@height} 100 {@height}" preserveAspectRatio="xMidYMax" aria-hidden="true">
    for i, place in @places key i {
      <Figure
        shape={things[i].entry.shape}
        paint={things[i].entry.color}
        transform="translate({@scale * place.left} {-@scale * place.height}) scale({@scale * place.size / 100.0})"
      />
    }
  </svg>
}
