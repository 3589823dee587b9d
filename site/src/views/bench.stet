// The main screen, where each turn's table is set.
import ./board { Board }
import ./changeover { Changeover }
import ./frames { Frames }
import ./light { Legend }
import ./rig { Rig }
import ./shelf { Shelf }
import ./turns { Turns }

pub view Bench() {
  <div class="workbench">
    <div class="column"><Turns/><Changeover/></div>
    <div class="column">
      <section class="panel" aria-label="The table">
        <p class="hint">"Drag products and risers, or click one and use the arrow keys."</p>
        <Board/>
        <Legend/>
      </section>
      <Shelf/>
    </div>
    <div class="column"><Frames/><Rig/></div>
  </div>
}
