// Puts messages such as "Removed…" where there's no label and no card. That's in the sky, or over
// the list once a phone has scrolled the sky away.
import page
import widgets/toasts
import ../rules/camera { ground_depth }

// These are in pixels. The sky's room starts below the scale bar.
const sky_inset = 62.0
const tallest_message = 100.0

// The part of the window's height where messages may go.
data Room { top: F64 = 0.0, height: F64 = 0.0 }

fn room_between(top: F64, bottom: F64) -> Room {
  (from, to) = (max(top, 0.0), min(bottom, F64(Window.size().1)))
  Room { top: from, height: max(to - from, 0.0) }
}

pub view Messages() {
  var sky = Room {}
  var list = Room {}
  live is_in_sky = @sky.height >= min(tallest_message, @list.height)
  live room = if @is_in_sky { @sky } else { @list }

  task measure_sky {
    await page.watch_rect("#stage", found => if found is some(stage) {
      @sky = room_between(stage.y + sky_inset, stage.y + stage.height - ground_depth)
    })
  }

  task measure_list {
    await page.watch_rect("aside", found => if found is some(aside) {
      @list = room_between(aside.y, aside.y + aside.height)
    })
  }

  <div
    class="messages"
    class.in-sky={@is_in_sky}
    style.--room-top="{@room.top}px"
    style.--room-height="{@room.height}px"
  >
    <toasts.ToastList/>
  </div>
}
