// The card for a stop on the guided tour.
import icons { Icon }
import ../rules/tour { Stop }
import ../state/guide
import ../state/scene
import ./caption { Heading, SpanCount }

pub view TourCard(stop: Stop) {
  <section class="caption" aria-label="Guided tour" aria-live="polite">
    <p class="eyebrow">"Stop {stop.index + 1} of {guide.route.size}"</p>
    <Heading thing={stop.thing}/>
    if stop.neighbor is some(neighbor) { <SpanCount part={stop.thing} whole={neighbor}/> }
    if stop.next_stop is some(next) and next.id != stop.neighbor?.id {
      <div>
        <SpanCount part={stop.thing} whole={next}/>
        <button class="link" on.click={scene.compare(stop.thing.id, next.id)}>
          "Show me that"
        </button>
      </div>
    }
    <div class="row">
      <button
        class="ghost"
        disabled={stop.index == 0}
        on.click={
          guide.go_back()
          scene.scroll_into_view()
        }
      >
        "Back"
      </button>
      <button
        class="primary end"
        autofocus
        on.click={
          guide.go_on()
          scene.scroll_into_view()
        }
      >
        if stop.next_stop is none { "Finish" } else { "Next stop" <Icon name={icons.arrow_right}/> }
      </button>
    </div>
  </section>
}
