// How to use the page.
import icons { Icon }
import widgets/shortcuts
import ../state/commands

pub view Hints() {
  <section aria-label="Hints">
    <p>
      <Icon name={icons.mouse}/>
      "Scroll, pinch or drag the sky to zoom, from a proton to the cosmic web."
    </p>
    <p>
      <Icon name={icons.hand}/>
      "Drag one thing to another to compare them, in the scene or in these lists."
    </p>
    <details class="wide-only">
      <summary>"Keys"</summary>
      <shortcuts.Sheet commands={commands.available}/>
    </details>
  </section>
}
