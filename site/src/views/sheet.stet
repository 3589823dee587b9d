// The run sheet, which the crew prints and works from.
import icons { Icon }
import ../rules/marks { mark_under }
import ../rules/show { Cue }
import ../rules/words
import ../studio
import ./changeover { MoveList }
import ./fields { NameField }
import ./frames { TurnBadge }
import ./phone { Handset }
import ./tabletop { Paper, Tape, Thing }
import ./tape_list { Tags, TapeList }

pub view RunSheet() {
  plan = studio.plan

  <div class="sheet-tools">
    <NameField label="Title" name={plan.title} on.set={studio.change(it => it.title = copy value)}/>
    <button class="primary" on.click={Window.print()}><Icon name={icons.printer}/>"Print"</button>
  </div>
  <article class="run-sheet panel light">
    <h2 class="title">{plan.title}</h2>
    <p class="tally">{words.tally(studio.show)}</p>
    if words.skips(studio.show, plan) is some(line) { <p class="skips">{line}</p> }
    <dl class="setup">
      <div>
        <dt>"Table"</dt><dd>"{words.cm(plan.table.width)} × {words.cm(plan.table.depth)} cm"</dd>
      </div>
      <div><dt>"Camera, above the table"</dt><dd>"{words.cm(plan.camera.height)} cm"</dd></div>
      <div>
        <dt>"From the middle of its front"</dt><dd>"{words.cm(plan.camera.distance)} cm"</dd>
      </div>
      <div><dt>"Tilt down"</dt><dd>"{plan.camera.tilt}°"</dd></div>
      <div><dt>"Lens"</dt><dd>"{plan.camera.lens} mm"</dd></div>
      <div><dt>"Room to spare"</dt><dd>"{words.cm(plan.room_to_spare)} cm"</dd></div>
    </dl>
    <TapeList/>
    if not studio.show.is_all_skipped() {
      <section aria-label="Turns and moves">
        <h2>"Turns and moves"</h2>
        for index, cue in studio.show.cues {
          if not cue.is_skipped { <TurnCard number={index + 1} cue={cue}/> }
        }
      </section>
    }
    if not studio.show.marks.is_empty() { <Tags/> }
  </article>
}

view TurnCard(number: Int, cue: Cue) {
  plan = studio.plan

  <div class="turn-card" role="group" aria-label="Turn {number}">
    <div class="words">
      <h3>"{number}. {words.name_of(plan, cue.featured)} " <TurnBadge cue={cue}/></h3>
      <p class="muted">{words.reasons(cue.verdict, plan).join(" ")}</p>
      <MoveList cue={cue}/>
    </div>
    <Thumbnail cue={cue}/>
    if cue.verdict.phone_to_show(plan.phones) is some(index) {
      phone = plan.phones[index]
      <figure style.--ratio={phone.shape.ratio()}>
        <Handset phone={phone} index={index} cue={cue} camera={plan.camera}/>
        <figcaption>{phone.name}</figcaption>
      </figure>
    }
  </div>
}

// The table as it should look once the moves are made.
view Thumbnail(cue: Cue) {
  (table, pieces) = (cue.stage.table, cue.stage.pieces)
  pen = Paper.around(table).pen * 1.2

  <svg
    class="thumbnail"
    viewBox="0 0 {table.width} {F64(table.depth) + 16.0 * pen}"
    role="img"
    aria-label="The table from above"
  >
    <rect class="surface" width={table.width} height={table.depth}/>
    for id in pieces.keys().sorted_by(id => not pieces[id].item.is_riser()) {
      <g class="tone-{pieces[id].item.color.name}">
        <Thing piece={pieces[id]} depth={table.depth} pen={pen}/>
      </g>
    }
    for _, piece in pieces {
      <Tape
        letter={studio.show.marks[mark_under(piece, cue.stage)]}
        spot={piece.spot}
        depth={table.depth}
        pen={pen}
      />
    }
  </svg>
}
