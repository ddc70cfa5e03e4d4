// The string that's in hand, and what a press or a drag does to it. pointing.stet follows the
// pointer for it, and pegs.stet has its buttons.
import widgets/toasts

import ../performance
import ../workshop
import ./draft { Draft }
import ./pegboard { Peg, Pegboard }
import ./pointing

// What has been pressed, or had the string put down at it. A drag changes none of it until it ends.
var chosen = Draft {}

pub live draft = pointing.holding(@chosen)

pub live is_tying = @draft != Draft {}

pub fn let_go() {
  @chosen = Draft {}
  pointing.stop_following()
}

// A draft could otherwise outlive its scene, hang about in a show, or keep a taken eyelet.
task let_go_when_interrupted {
  restart on workshop.scene, workshop.act.rig, performance.is_on

  let_go()
}

// Tells the player if there's no eyelet for another string.
fn check_for_room() -> Bool {
  is_full = workshop.act.rig.free_eyelets().is_empty()
  if is_full {
    toasts.show("Every eyelet is taken. Cut a string to free one.", kind: :warning)
  }

  not is_full
}

// Ties the string if it has both its ends, and otherwise keeps it in hand.
fn choose(next: Draft) {
  if next.finished(workshop.act.rig) is some(cord) {
    workshop.tie(cord)
    let_go()
  } else if next == Draft {} {
    let_go()
  } else {
    @chosen = next
  }
}

pub fn press(peg: Peg) {
  if not check_for_room() { return }
  var next = copy @chosen
  if next.has(peg) { next.remove(peg) } else { next.add(peg) }
  choose(next)
}

pub fn pick_up(event: PointerEvent, board: Pegboard) {
  if not pointing.go_down(event) or not check_for_room() { return }
  peg = pointing.aimed_at(event, board) else return let_go()
  pointing.begin_stroke(peg, event, board)
}

pub fn put_down(event: PointerEvent, board: Pegboard) {
  ended = pointing.end_stroke(event) else return
  if not ended.is_drag { return press(ended.peg) }
  choose(ended.dropped(@chosen, pointing.dropped_at(event, board)))
}
