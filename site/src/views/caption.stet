// The card that describes whatever the camera is nearest to.
import icons { Icon }
import text_search
import unicode
import widgets/combobox
import ../rules/difference { difference_text }
import ../rules/names { mid_sentence }
import ../rules/ratio { Ratio }
import ../rules/thing { Thing }
import ../rules/wording { count_text }
import ../state/guide
import ../state/scene
import ../state/units

pub view Caption(thing: Thing, next: Thing?) {
  <section class="caption" aria-label="In view">
    if guide.waiting_stop is some(stop) {
      <button class="primary" on.click={guide.resume()}>
        <Icon name={icons.play}/>"Back to stop {stop.index + 1} of {guide.route.size}"
      </button>
    }
    <Heading thing={thing}/>
    if not thing.fact.is_empty() { <p class="muted">{thing.fact}</p> }
    if next is some(whole) { <SpanCount part={thing} whole={whole}/> }
    <Picker thing={thing}/>
  </section>
}

view Picker(thing: Thing) {
  var search = ""
  live wanted = unicode.trim(@search)

  // The shortest name is the closest match, so that "car" finds a car before a carbon nucleus.
  live matches = scene.things
    .filter(other => other.id != thing.id and text_search.contains(other.entry.name, @wanted))
    .sorted_by(other => if @wanted.is_empty() { 0 } else { other.entry.name.size })

  <combobox.Combobox
    aria-label="Stand it beside"
    placeholder="Stand it beside…"
    mode={:auto_highlight}
    no_options="Nothing on the ladder has that name."
    text={@search}
    options={@matches}
    on.input={@search = value}
    on.blur={@search = ""}
    on.pick={scene.compare(thing.id, value.id)}
  >
    view row(other) { {other.entry.name} }
  </combobox.Combobox>
}

pub view Heading(thing: Thing) {
  live size = units.notation.size_on_label(thing)

  <hgroup>
    <h2>{thing.entry.name}</h2>
    <p class="measure">"{@size} {if thing.entry.shape.is_tall() { "tall" } else { "across" }}"</p>
  </hgroup>
}

pub view SpanCount(part: Thing, whole: Thing) {
  <p class="span-count">
    if part.length == whole.length {
      "It's " <strong>"just the same size"</strong> " as {mid_sentence(whole.entry)}."
    } else {
      "It takes " <strong>{count_text(Ratio(whole.length, part.length))}</strong>
      " of these to span {mid_sentence(whole.entry)}."
      if difference_text(part, whole, units.system) is some(sentence) {
        " " <span class="sentence">{sentence}</span>
      }
    }
  </p>
}
