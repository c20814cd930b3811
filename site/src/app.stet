// The Ladder of Sizes: one scene, from a proton to the cosmic web, with a class's own things in it.
import ./art/figures { FigureLibrary }
import ./views/stage { Stage }
import ./views/top_bar { TopBar }

view Page() {
  <div class="app dark">
    <FigureLibrary/>
    <TopBar/>
    <main>
      <div class="theater"><Stage/></div>
    </main>
  </div>
}
