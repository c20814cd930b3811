// The card that describes whatever the camera is nearest to.
import ../rules/ratio { Ratio }
import ../rules/thing { Thing }
import ../rules/wording { count_text, mid_sentence }
import ../state/scene
import ../state/units

pub view Caption() {
  live thing = scene.things[scene.nearest]

  <section class="caption" aria-label="In view">
    <Heading thing={@thing}/>
    if not @thing.fact.is_empty() { <p class="muted">{@thing.fact}</p> }
    if scene.things.get(scene.nearest + 1) is some(next) {
      <SpanCount part={@thing} whole={next}/>
    }
  </section>
}

pub view Heading(thing: Thing) {
  <hgroup>
    <h2>{thing.entry.name}</h2>
    <p class="measure">
      "{units.text(thing.length)} {if thing.entry.shape.is_tall() { "tall" } else { "across" }}"
    </p>
  </hgroup>
}

pub view SpanCount(part: Thing, whole: Thing) {
  <p class="span-count">
    "It takes " <strong>{count_text(Ratio(whole.length, part.length))}</strong>
    " of these to span {mid_sentence(whole.entry.name)}."
  </p>
}
