// The card that's waiting to be hung, which can be dragged to its hook.
import page
import ./board { Hook }
import ./card { Card }
import ./scoreboard { slug }

// Where the pointer took hold of the card, and how far it has gone since.
data Drag { pointer: Int, from_x: F64, from_y: F64, dx: F64 = 0.0, dy: F64 = 0.0 }

pub view CardInHand(end: Int, on.hang: Hook) {
  var drag: Drag? = none

  fn pick_up(event: PointerEvent) {
    if event.button != 0 { return }
    @drag = Drag { pointer: event.id, from_x: event.x, from_y: event.y }
  }

  fn carry(event: PointerEvent) {
    held = @drag else return
    if held.pointer != event.id { return }
    @drag = Drag { ..held, dx: event.x - held.from_x, dy: event.y - held.from_y }
  }

  // The card goes where its middle is, since that's what she lines up with the hook.
  fn let_go(event: PointerEvent) {
    if @drag?.pointer != event.id { return }
    card = page.rect("#carried-card")
    @drag = none
    box = card else return
    if hook_at(box.x + box.width / 2.0, box.y + box.height / 2.0) is some(hook) { on.hang(hook) }
  }

  <div class="hand">
    <div
      id="card-in-hand"
      aria-hidden="true"
      on.pointerdown={pick_up(event)}
      on.pointermove={carry(event)}
      on.pointerup={let_go(event)}
      on.pointercancel={@drag = none}
    >
      <div
        id="carried-card"
        class.held={@drag is not none}
        style.translate="{@drag?.dx else 0.0}px {@drag?.dy else 0.0}px"
      >
        <Card end={end}/>
      </div>
    </div>
    <p>"Drag this card to the board, or just choose its hook."</p>
  </div>
}

fn hook_at(x: F64, y: F64) -> Hook? {
  for hook in Hook.all_on_board() {
    box = page.rect("#hook-{slug(hook)}") else continue
    if box.x <= x < box.x + box.width and box.y <= y < box.y + box.height { return hook }
  }

  none
}
