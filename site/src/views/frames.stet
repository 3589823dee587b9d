// The verdict on this turn's product, and its frame on each chosen phone.
import icons { Icon }
import ../rules/show { Cue }
import ../rules/verdict { Verdict }
import ../rules/words
import ../studio
import ./phone { Handset }
import ./scout { Remedy }

pub view Frames() {
  <section class="frames panel" aria-label="Frames">
    <Banner/>
    <div class="handsets">
      for index, phone in studio.plan.phones key index {
        if not phone.is_chosen { continue }
        <figure style.--ratio={phone.shape.ratio()}>
          <Handset phone={phone} index={index} cue={studio.cue} camera={studio.plan.camera}/>
          <figcaption>
            <b>{phone.name}</b><Badge verdict={studio.cue.verdict.on_phone(index)}/>
          </figcaption>
        </figure>
      }
    </div>
  </section>
}

pub view Banner() {
  verdict = studio.cue.verdict

  <div class="verdict {tone(verdict)}" role="status">
    <Icon name={if verdict is :clear { icons.circle_check } else { icons.circle_alert }}/>
    <div>
      <h2>{words.headline(verdict, words.name_of(studio.plan, studio.cue.featured))}</h2>
      <p>{words.reasons(verdict, studio.plan).join(" ")}</p>
      if studio.cue.is_tight {
        <b>"It's tight, with less than {words.cm(studio.plan.room_to_spare)} cm to spare."</b>
      }
    </div>
    if studio.cue.is_tight or verdict is :off_table | :covered(_, _) { <Remedy/> }
  </div>
}

pub view Badge(verdict: Verdict) {
  <span class="badge {tone(verdict)}">{words.status(verdict)}</span>
}

// A whole turn's badge, and a warning beside it if the turn only just passes.
pub view TurnBadge(cue: Cue) {
  <Badge verdict={cue.verdict}/>
  if cue.is_tight { " " <span class="tight badge warning">"Tight"</span> }
}

table tone(verdict: Verdict) -> Literal {
  :clear                          => "success"
  :nothing_featured or :no_phones => "warning"
  _                               => "danger"
}
