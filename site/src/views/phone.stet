// A phone with the stream on it, and the shopping app's overlays over that.
import icons { Icon }
import ../rules/camera { Camera, screen_percent }
import ../rules/phones { OverlayKind, Phone }
import ../rules/show { Cue }
import ./scene { Scene }

// `index` is the phone's position in the plan. The children are drawn over everything else.
pub view Handset(phone: Phone, index: Int, cue: Cue, camera: Camera, children: view() = view() {}) {
  <div
    class="handset"
    class.checked={phone.is_chosen}
    class.passing={cue.verdict.on_phone(index) is :clear}
    style.--ratio={phone.shape.ratio()}
  >
    <Scene cue={cue} projection={camera.projection(cue.stage.table.width, phone.shape)}/>
    for at, overlay in phone.overlays key at {
      area = overlay.area
      <div
        class="overlay overlay-{overlay.kind.name}"
        class.at-fault={cue.verdict.blames(index, at)}
        aria-hidden="true"
        style.left="{F64(area.left) / F64(screen_percent)}%"
        style.top="{F64(area.top) / F64(screen_percent)}%"
        style.width="{F64(area.right - area.left) / F64(screen_percent)}%"
        style.height="{F64(area.bottom - area.top) / F64(screen_percent)}%"
      >
        <Mockup kind={overlay.kind}/>
      </div>
    }
    children()
  </div>
}

const chatter: List<(Text, Text)> = [
  ("Mei", "Link, please!"),
  ("Lao Li", "How many in a box?"),
  ("Yun", "Ordered two"),
  ("Tao", "Show the label"),
  ("Xiao Yu", "Any coupons left?"),
  ("Fen", "666"),
  ("Hui", "Ships to Chengdu?"),
  ("Jun", "Mum loved the last one"),
]

// This only says what an overlay is. The whole of its rectangle counts as covered.
view Mockup(kind: OverlayKind) {
  match kind {
    :comments => <div class="chatter">
      // It's there twice, so that it can scroll round with no jump.
      for at, (name, words) in chatter + chatter key at { <span><b>"{name} "</b>{words}</span> }
    </div>
    :price_card => {
      <span class="thumb"><Icon name={icons.gift}/></span>
      <span class="price">"¥59 " <b>"Buy"</b></span>
    }
    :coupon => <span><b>"¥20"</b>"coupon"</span>
    :host_bar => {
      <i></i>
      <span>"12.8k watching"</span>
    }
    :buttons => {
      <span>"Say something…"</span>
      <Icon name={icons.shopping_cart}/>
      <Icon name={icons.heart}/>
    }
  }
}
