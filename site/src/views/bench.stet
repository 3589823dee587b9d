// The table, with what's needed to set it.
import ./board { Board }

pub view Bench() {
  <section class="panel" aria-label="Table">
    <Board/>
  </section>
}
