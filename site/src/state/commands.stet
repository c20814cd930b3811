// What the keys do.
import widgets/shortcuts { Command }
import ./carry
import ./scene

pub type Order = smaller | larger | smallest | largest | leave

pub live available: List<Command<Order>> = [
  Command { id: :smaller, label: "Go to the next smaller thing", keys: "left" },
  Command { id: :larger, label: "Go to the next larger thing", keys: "right" },
  Command { id: :smallest, label: "Go to the smallest", keys: "home" },
  Command { id: :largest, label: "Go to the largest", keys: "end" },
  Command { id: :leave, label: "Go back to the ladder", keys: "escape" },
]

pub fn run(order: Order) {
  match order {
    :smaller => scene.step(-1)
    :larger => scene.step(1)
    :smallest => scene.step(-scene.things.size)
    :largest => scene.step(scene.things.size)
    :leave => leave()
  }
}

// Each press backs out of one thing, starting with the latest.
fn leave() {
  if carry.carried is not none { return carry.cancel() }
  scene.stop_comparing()
}
