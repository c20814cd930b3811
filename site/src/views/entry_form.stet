// The dialog in which a thing is added or changed.
import widgets/dialog
import ../art/figures { Thumbnail }
import ../rules/draft { Draft }
import ../rules/length { Unit }
import ../rules/offers { offers }
import ../rules/problem { Problem }
import ../rules/roster { Snapshot }
import ../rules/shapes { Color }
import ../rules/thing { Entry }
import ../state/classroom
import ../state/scene
import ./preview { Preview }

var is_open = false
var typed = Draft {}
var has_tried = false

// The entry that's being changed, or none for a new one.
var editing: Snapshot? = none

// A stray click can close the dialog, so each half-typed form waits here, by its entry's number.
var unfinished = Map<Int?, (Snapshot?, Draft)>()

live problem = if @has_tried { problem_with(@typed) } else { none }

fn problem_with(unchecked: Draft) -> Problem? {
  _ = unchecked.entry() catch found { return found }
  none
}

pub fn open_new() { open(none) }

pub fn open_existing(number: Int, entry: Entry) { open(Snapshot { number, entry }) }

fn open(original: Snapshot?) {
  (@editing, @typed) =
    @unfinished.swap_remove(original?.number) else (original, untouched(original))
  (@is_open, @has_tried) = (true, false)
}

fn untouched(original: Snapshot?) -> Draft {
  if original is some(opened) { Draft.of(opened.entry) } else { Draft {} }
}

fn set_aside() {
  if @typed != untouched(@editing) { @unfinished[@editing?.number] = (@editing, @typed) }
  @is_open = false
}

fn submit() {
  @has_tried = true
  entry = @typed.entry() catch _ { return }
  number = classroom.save(@editing, entry)
  @is_open = false
  scene.visit(:addition(number))
}

pub view EntryForm() {
  live title = if @editing is none { "Add a thing of your own" } else { "Change this thing" }

  if @is_open {
    <dialog.Dialog aria-label={@title} on.close={set_aside()}>
      <form on.submit={submit()}>
        <h2>{@title}</h2>
        <Fields/>
        <Looks/>
        if @problem is some(found) {
          <p class="alert danger" role="alert">{found.message}</p>
        } else {
          <Preview typed={@typed} replaces={@editing}/>
        }
        <footer>
          <button type="button" class="ghost" on.click={@is_open = false}>"Cancel"</button>
          <button class="primary">
            if @editing is none { "Put it on the ladder" } else { "Save" }
          </button>
        </footer>
      </form>
    </dialog.Dialog>
  }
}

view Fields() {
  <div class="fields">
    <label>
      "Name"
      <input
        autofocus
        autocomplete="off"
        placeholder="Our class goldfish"
        value={edit @typed.name}
      />
    </label>
    <label>"Longest side" <input autocomplete="off" value={edit @typed.size}/></label>
    <label>
      "Unit"
      <select value={edit @typed.unit}>
        for unit in Unit.all { <option value={unit.name}>{unit.label}</option> }
      </select>
    </label>
  </div>
}

view Looks() {
  live shape = @typed.shape()
  live color = @typed.color()

  <div class="shapes" role="radiogroup" aria-label="Shape">
    for offer in offers {
      <label class="choice">
        <input
          type="radio"
          name="shape"
          aria-label={offer.shape.name}
          data-tip={offer.shape.name}
          checked={offer.shape == @shape}
          on.change={@typed.picked_shape = offer.shape}
        />
        <Thumbnail shape={offer.shape} paint={@typed.picked_color else offer.color}/>
      </label>
    }
  </div>
  <div class="colors" role="radiogroup" aria-label="Color">
    for swatch in Color.all {
      <label class="choice" style.background-color={swatch.css}>
        <input
          type="radio"
          name="color"
          aria-label={swatch.name}
          checked={swatch == @color}
          on.change={@typed.picked_color = swatch}
        />
      </label>
    }
  </div>
}
