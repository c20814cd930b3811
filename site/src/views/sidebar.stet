// The lists of things: the class's own, or the whole ladder.
import icons { Icon }
import page
import widgets/tabs
import ../art/figures { Thumbnail }
import ../rules/thing { Id, Thing }
import ../state/card
import ../state/carry
import ../state/classroom
import ../state/saves
import ../state/scene
import ../state/units
import ./entry_form
import ./hints { Hints }
import ./paste_box
import ./stage

// A row that's scrolled up into sight goes this many pixels farther, to clear the list's padding.
const clearance = 6.0

table Listing | label: Str {
  ours        | "Our things"
  everything  | "Whole ladder"
}

pub view Sidebar() {
  var listing = Listing.ours
  live listed = if @listing == :ours {
    classroom.ladder.additions()
  } else {
    classroom.ladder.rungs
  }

  // The end of a drag only scrolls the list if one of these has changed meanwhile.
  var revealed: (Thing, Id, Listing)? = none

  // On a trip, the list goes straight to its end, so that a row doesn't run away when it's clicked.
  task follow_card {
    run while not carry.is_holding and not stage.is_pressed
    restart on card.named, card.last_named, @listing

    if @revealed == (card.named, card.last_named, @listing) { return }
    await next_draw()
    while page.exists("[type='range']:active") { await sleep(100ms) }
    @revealed = (card.named, card.last_named, @listing)
    reveal_row(card.last_named)
  }

  <aside>
    if saves.is_unreadable {
      <p class="alert danger" role="alert">
        "The things that were saved in this browser can't be read, so these are the samples."
      </p>
    } else if saves.lost > 0 {
      <p class="alert danger" role="alert">
        "{saves.lost.with_noun("saved thing", "saved things")} can't be read."
      </p>
    }
    <div class="adding">
      <button on.click={entry_form.open_new()}><Icon name={icons.plus}/>"Add a thing"</button>
      <button on.click={paste_box.open()}><Icon name={icons.clipboard_list}/>"Paste a list"</button>
    </div>
    <tabs.Tabs
      id="listing"
      aria-label="Lists"
      items={Listing.all}
      selected={@listing}
      on.select={@listing = value}
    >
      view label(tab) { {tab.label} }
    </tabs.Tabs>
    <tabs.Panel id="listing" class="listing">
      if @listed.is_empty() {
        <p class="empty">
          "Nothing yet. What does your class care about? A pet, the playground, a crumb?"
        </p>
      }
      <ol tabindex="-1">
        for thing in @listed key thing.id { <Row thing={thing}/> }
      </ol>
      if @listing == :ours { <Hints/> }
    </tabs.Panel>
    <label class="sparse">
      <input
        type="checkbox"
        role="switch"
        checked={classroom.is_sparse}
        on.change={classroom.set_sparse(checked)}
      />
      "Examples only in empty stretches"
    </label>
  </aside>
}

// Scrolls just the list, since `scroll_into_view` would take a phone's whole page along.
fn reveal_row(id: Id) {
  rung = classroom.ladder.rung_of(id) else return
  row = page.rect("[data-rung='{rung}']") else return
  (some(panel), some(rows)) = (page.rect(".listing"), page.rect(".listing ol")) else return
  is_above = row.y < panel.y
  if not is_above and row.y + row.height <= panel.y + panel.height { return }

  top = row.y - rows.y + if is_above { 0.0 } else { row.height + clearance - panel.height }
  Window.scroll("listing-panel", 0, top.to_int() else panic("a row's place is a number"))
}

view Row(thing: Thing) {
  live name = thing.entry.name
  live size = units.notation.size_in_row(thing)

  <li
    data-rung={classroom.ladder.rung_of(thing.id)}
    class.target={carry.target == thing.id}
    class.ours={thing.is_addition()}
    class.current={card.named.id == thing.id}
  >
    <button
      class="plain visit"
      aria-label="Go to {@name}"
      on.click={if event.click_count == 0 or not carry.has_moved { scene.visit(thing.id) }}
      on.pointerdown={if event.button == 0 { carry.pick_up(thing.id, event) }}
      on.pointermove={carry.move(event)}
      on.pointerup={carry.drop(event)}
      on.pointercancel={carry.cancel()}
    >
      <Thumbnail shape={thing.entry.shape} paint={thing.entry.color}/>
      <span>
        <b>{@name}</b>
        <small>{@size}</small>
      </span>
    </button>
    if thing.id is :addition(number) {
      <button
        class="icon ghost small"
        aria-label="Change {@name}"
        data-tip="Change"
        on.click={entry_form.open_existing(number, thing.entry)}
      >
        <Icon name={icons.pencil}/>
      </button>
      <button
        class="icon ghost small"
        aria-label="Remove {@name}"
        data-tip="Remove"
        on.click={classroom.remove(number)}
      >
        <Icon name={icons.trash_2}/>
      </button>
    }
  </li>
}
