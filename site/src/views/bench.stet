// The table, with what's needed to set it.
import ./board { Board }
import ./light { Legend }

pub view Bench() {
  <section class="panel" aria-label="Table">
    <Board/>
    <Legend/>
  </section>
}
