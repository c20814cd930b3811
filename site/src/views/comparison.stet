// The card for two things that stand side by side.
import icons { Icon }
import ../rules/analogy { pea_analogy }
import ../rules/thing { Thing }
import ../state/classroom
import ../state/comparison
import ../state/units
import ./caption { Heading, SpanCount }

pub view Comparison(part: Thing, whole: Thing) {
  <section class="caption" aria-label="Side by side">
    <p class="eyebrow">"Side by side"</p>
    <Heading thing={part}/>
    <SpanCount part={part} whole={whole}/>
    if pea_analogy(part, whole, classroom.ladder, units.system) is some(sentence) {
      <p class="muted analogy">{sentence}</p>
    }
    <div class="row">
      <button autofocus on.click={comparison.stop()}>
        <Icon name={icons.arrow_left}/>"Put them back"
      </button>
    </div>
  </section>
}
