// The table, with what's needed to set it.
import ./board { Board }
import ./light { Legend }

pub view Bench() {
  <section class="bench panel" aria-label="Table">
    <p class="hint">"Drag products and risers, or click one and use the arrow keys."</p>
    <Board/>
    <Legend/>
  </section>
}
