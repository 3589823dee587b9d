// The tape marks: a map, their measurements, and tags to cut out.
import fields
import extra/data_table
import ../rules/naming { table_name }
import ../rules/stage { Spot }
import ../rules/words
import ../studio
import ./tabletop { Paper, Rulers, Tape }

data Entry { letter: Text, surface: Text, from_left: F64, from_front: F64, used_by: Text }
pub Entry is fields.Fields

live entries = studio.show.marks.map((mark, letter) => Entry {
  letter,
  surface: if mark.riser is none { table_name } else { words.name_of(studio.plan, mark.riser) },
  from_left: F64(mark.x) / 10.0,
  from_front: F64(mark.y) / 10.0,
  used_by: words.listed(studio.show.users_of(mark).map(id => words.name_of(studio.plan, id))),
})

pub view TapeList() {
  live columns = [
    data_table.column("letter", "Mark", width: 64),
    data_table.column("surface", "Stick on", width: 130),
    data_table.column("from_left", "From left, cm", width: 130, numeric: true),
    data_table.column("from_front", "From front, cm", width: 140, numeric: true),
    data_table.column("used_by", "For"),
  ]
  live table = data_table.table(@entries, entry => entry.letter, @columns, is_paged: false)

  <section class="marks" aria-label="Tape marks">
    <h2>"Tape marks"</h2>
    <p>
      "Stand at the camera, and measure from the front left corner of the table or the riser. The middle of an item's front edge goes on its mark's arrow, square to the table and with its label to the camera."
    </p>
    <MarkMap/>
    <data_table.Table table={@table} label="Tape marks" empty="Nothing is on the table yet."/>
  </section>
}

view MarkMap() {
  table = studio.plan.table
  paper = Paper.around(table)

  <svg
    class="mark-map"
    viewBox={paper.view_box()}
    role="img"
    aria-label="The marks on the table"
    style.--ratio={paper.ratio()}
  >
    <Rulers table={table} pen={paper.pen}/>
    for mark, letter in studio.show.marks key letter {
      if mark.riser is none {
        <Tape
          letter={letter}
          spot={Spot { x: mark.x, y: mark.y }}
          depth={table.depth}
          pen={paper.pen * 1.3}
        />
      }
    }
  </svg>
}

pub view Tags() {
  <section aria-label="Tags">
    <h2>"Tags to cut out and tape down"</h2>
    <ul class="tags">
      for entry in @entries key entry.letter {
        <li>
          <b>{entry.letter}</b>
          <span>"{entry.surface}"</span>
          <span>"→ {entry.from_left}  ↑ {entry.from_front} cm"</span>
        </li>
      }
    </ul>
  </section>
}
