// The dialog in which a whole list of things is pasted.
import icons { Icon }
import widgets/dialog
import ../art/figures { Thumbnail }
import ../rules/length { Unit }
import ../rules/notation { Notation }
import ../rules/offers { offers }
import ../rules/paste { Line, Paste, new_entries }
import ../state/classroom
import ../state/scene
import ../state/units

var is_open = false

// This outlasts the dialog, since a stray click can close that.
var pasted = Paste {}

pub fn open() { @is_open = true }

fn clear_and_close() { (@pasted, @is_open) = (Paste {}, false) }

fn submit() {
  outcome = classroom.paste(@pasted)
  if outcome.left_over.is_empty() {
    clear_and_close()
  } else {
    @pasted.text = outcome.left_over
    Window.focus("pasted")
  }

  if outcome.added.first() is some(first) { scene.visit(:addition(first.number)) }
}

pub view PasteBox() {
  if @is_open {
    <dialog.Dialog aria-label="Paste a list" on.close={@is_open = false}><Form/></dialog.Dialog>
  }
}

view Form() {
  live lines = @pasted.lines(classroom.entries)
  live fresh = new_entries(@lines)
  live adding = @fresh.size
  live refused = @lines.count(line => line.fate is :refused(_))

  // Sizes read here as they will once they've been added.
  live notation = units.notation.including(@fresh)

  <form on.submit={submit()}>
    <header>
      <h2>"Paste a list"</h2>
      <button type="button" class="icon ghost" aria-label="Close" on.click={@is_open = false}>
        <Icon name={icons.x}/>
      </button>
    </header>
    <label>
      "One thing on each line"
      <textarea
        id="pasted"
        autofocus
        autocomplete="off"
        spellcheck="false"
        placeholder="Ava, 129\nBen: 1.4 m\nCara, 4 ft 7 in"
        value={edit @pasted.text}
      ></textarea>
    </label>
    <Menus/>
    <p class="muted" role="status">
      if @lines.is_empty() {
        "Type a name and a size, or paste two columns from a spreadsheet."
      } else {
        "{@adding} to add, {@lines.size - @adding - @refused} already here, {@refused} refused"
      }
    </p>
    <ol aria-label="Preview" tabindex="0">
      for line in @lines key line.number row_height 46 { <Row line={line} notation={@notation}/> }
    </ol>
    <footer>
      <button type="button" class="ghost" on.click={clear_and_close()}>"Cancel"</button>
      <button class="primary" disabled={@adding == 0}>
        "Add {@adding.with_noun("thing", "things")}"
      </button>
    </footer>
  </form>
}

view Menus() {
  <div class="menus">
    <label>
      "Unit"
      <select value={edit @pasted.unit}>
        for unit in Unit.all { <option value={unit.name}>{unit.label}</option> }
      </select>
    </label>
    <label>
      "Shape"
      <select value={edit @pasted.shape}>
        <option value="">"Guess from each name"</option>
        for offer in offers {
          <option value={offer.shape.name}>{offer.shape.name}</option>
        }
      </select>
    </label>
  </div>
}

view Row(line: Line, notation: Notation) {
  <li>
    match line.fate {
      :new(entry) => {
        <Thumbnail shape={entry.shape} paint={entry.color}/>
        <span><b>{entry.name}</b><small>{notation.size_in_preview(entry)}</small></span>
      }
      :already_here(entry) => {
        <span class="sign"><Icon name={icons.check}/></span>
        <span><b>{entry.name}</b><small>"already here"</small></span>
      }
      :refused(problem) => {
        <span class="sign refused"><Icon name={icons.triangle_alert}/></span>
        <span>
          <b class="refused">"Line {line.number}: {line.text}"</b><small>{problem.message}</small>
        </span>
      }
    }
  </li>
}
