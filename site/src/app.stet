// A planner for a live shopping table, which keeps products clear of the comments.
import ./views/frames { Frames }
import ./views/turns { Turns }

view Page() {
  <div class="app">
    <header class="top-bar">
      <h1>"Products Clear of the Comments"</h1>
    </header>
    <main>
      <Turns/>
      <div class="workbench"><div></div><Frames/></div>
    </main>
  </div>
}
