// One phone at a large size, with the tools for its overlays.
import icons { Icon }
import uploads
import ../rules/camera { screen_size }
import ../rules/phones { Overlay, OverlayKind, Phone }
import ../rules/screen { Area }
import ../studio
import ./fields { Measure }
import ./frames { Banner }
import ./phone { Handset }
import ./remover { RemoveButton }
import ./sketch { Sketch }

pub view OverlayEditor(index: Int, phone: Phone) {
  var kind = OverlayKind.comments
  var picked: Int? = none
  var screenshot: File? = none

  fn add() {
    overlay = Overlay { kind: @kind, area: Area { left: 350, top: 420, right: 650, bottom: 580 } }
    @picked = phone.overlays.size
    studio.change(plan => plan.phones[index].overlays.push(overlay))
  }

  fn remove(at: Int) {
    @picked = none
    studio.change(plan => _ = plan.phones[index].overlays.remove(at))
  }

  <section class="easel panel" aria-label="Screen of {phone.name}">
    <p class="hint">
      "Drag on the picture to draw. Drag an overlay to move it, or a corner to resize it."
    </p>
    <uploads.DropZone
      class="stand"
      style.--ratio={phone.shape.ratio()}
      on.files={@screenshot = value.first()}
    >
      <Handset phone={phone} index={index} cue={studio.cue} camera={studio.plan.camera}>
        if @screenshot is some(file) { <img class="tracing" file={file} alt=""/> }
        <Sketch phone={index} kind={@kind} picked={edit @picked}/>
      </Handset>
    </uploads.DropZone>
  </section>
  <section class="tools panel" aria-label="Overlays">
    <header>
      <h2>"Overlays on {phone.name}"</h2>
      <button
        class="ghost icon"
        aria-label="Delete {phone.name}"
        data-tip="Delete this phone shape"
        on.click={studio.change(plan => _ = plan.phones.remove(index))}
      >
        <Icon name={icons.trash}/>
      </button>
    </header>
    <div class="drawing">
      <label>
        "What to draw"
        <select value={edit @kind}>
          for choice in OverlayKind.all { <option value={choice.name}>{choice.label}</option> }
        </select>
      </label>
      <button on.click={add()}><Icon name={icons.plus}/>"Add in the middle"</button>
    </div>
    if phone.overlays.is_empty() {
      <p class="muted">"Nothing covers the stream on this phone."</p>
    }
    <ul>
      for at, overlay in phone.overlays key at {
        name = "{overlay.kind.label}, overlay {at + 1}"
        <li class.picked={@picked == at}>
          <button
            class="plain"
            aria-label="Pick {name}"
            aria-pressed={@picked == at}
            on.click={@picked = at}
          >
            {overlay.kind.label}
            if studio.cue.verdict.blames(index, at) {
              <span class="badge danger">"Covers the label"</span>
            }
          </button>
          <RemoveButton aria-label="Remove {name}" on.remove={remove(at)}>
            <Icon name={icons.x}/>
          </RemoveButton>
          if @picked == at {
            <Edges
              area={overlay.area}
              on.set={studio.change(plan => plan.phones[index].overlays[at].area = value)}
            />
          }
        </li>
      }
    </ul>
    if @screenshot is none {
      <uploads.FileButton accept="image/*" multiple={false} on.files={@screenshot = value.first()}>
        <Icon name={icons.image}/>"Trace over a screenshot of your app"
      </uploads.FileButton>
    } else {
      <button on.click={@screenshot = none}>"Hide the screenshot"</button>
    }
    <Banner/>
  </section>
}

view Edges(area: Area, on.set: Area) {
  <div class="edges">
    <Measure
      label="Left"
      amount={area.left}
      low={0}
      high={area.right - 1}
      unit={:percent}
      on.set={on.set(Area { ..area, left: value })}
    />
    <Measure
      label="Right"
      amount={area.right}
      low={area.left + 1}
      high={screen_size}
      unit={:percent}
      on.set={on.set(Area { ..area, right: value })}
    />
    <Measure
      label="Top"
      amount={area.top}
      low={0}
      high={area.bottom - 1}
      unit={:percent}
      on.set={on.set(Area { ..area, top: value })}
    />
    <Measure
      label="Bottom"
      amount={area.bottom}
      low={area.top + 1}
      high={screen_size}
      unit={:percent}
      on.set={on.set(Area { ..area, bottom: value })}
    />
  </div>
}
