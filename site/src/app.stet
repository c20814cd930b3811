// The Ladder of Sizes: one scene, from a proton to the cosmic web, with a class's own things in it.
import ./art/figures { FigureLibrary }
import ./views/stage { Stage }

view Page() {
  <div class="app dark">
    <FigureLibrary/>
    <main>
      <div class="theater"><Stage/></div>
    </main>
  </div>
}
