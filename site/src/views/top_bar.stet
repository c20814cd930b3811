// The page's title, and the controls that apply to all of it.
import icons { Icon }
import ../rules/systems { System }
import ../state/guide
import ../state/units
import ./sharing { ShareButton }

pub view TopBar() {
  <header>
    <h1><Icon name={icons.orbit}/>"The Ladder of Sizes"</h1>
    <ShareButton/>
    <select aria-label="Show sizes in" value={units.system} on.change={units.choose(value)}>
      for system in System.all { <option value={system.name}>{system.label}</option> }
    </select>
    if guide.stop is none {
      <button class="primary" disabled={guide.route.is_empty()} on.click={guide.start()}>
        <Icon name={icons.play}/>"Take the tour"
      </button>
    } else {
      <button on.click={guide.end()}><Icon name={icons.x}/>"End the tour"</button>
    }
  </header>
}
