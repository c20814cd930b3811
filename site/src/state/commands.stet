// What the keys do.
import widgets/shortcuts { Command }
import ./card
import ./carry
import ./comparison
import ./guide
import ./scene

pub type Order = smaller | larger | smallest | largest | leave

pub live available: List<Command<Order>> = [
  Command { id: :smaller, label: "Go down a rung, or back a stop", keys: "left" },
  Command { id: :larger, label: "Go up a rung, or on to the next stop", keys: "right" },
  Command { id: :smallest, label: "Go to the smallest", keys: "home" },
  Command { id: :largest, label: "Go to the largest", keys: "end" },
  Command { id: :leave, label: "Go back to the ladder", keys: "escape" },
]

live is_guided = card.shown is :tour_stop(_)

pub fn run(order: Order) {
  match order {
    :smaller => if @is_guided { guide.go_back() } else { scene.step(-1) }
    :larger => if @is_guided { guide.go_on() } else { scene.step(1) }
    :smallest => scene.step(-scene.things.size)
    :largest => scene.step(scene.things.size)
    :leave => leave()
  }
}

// Each press backs out of one thing, starting with the latest.
fn leave() {
  if carry.carried is not none { return carry.cancel() }
  if comparison.is_on { return comparison.stop() }
  guide.end()
}
