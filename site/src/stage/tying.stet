// Tying a string, by a drag or by pressing each peg in turn. The pegs are buttons over the drawing.
import page
import widgets/toasts

import ../performance
import ../workshop
import ./draft { Draft }
import ./figure { Figure }
import ./layout
import ./pegboard { Peg, Pegboard }
import ./point { Point, at }
import ./route
import ./stroke { Stroke }

// How near to a peg's middle a string has to be dropped, in the drawing's units.
const drop_reach = 52.0

// What has been pressed, or had the string put down at it. A drag changes none of it until it ends.
var chosen = Draft {}

// Where the loose end is, while there's a pointer to follow.
var pointer: Point? = none

// The stroke that's being made, and the id of its pointer. Other fingers are ignored meanwhile.
var stroke: Stroke? = none
var stroke_id = 0

live draft = if @stroke is some(made) and made.is_drag { made.holding(@chosen) } else { @chosen }

pub live is_tying = @draft != Draft {}

live pegs: List<Peg> = workshop.scene.anchors().map(anchor => Peg.anchor(anchor))
  + workshop.act.rig.free_eyelets().map(eyelet => Peg.eyelet(eyelet))
  + workshop.scene.limbs().map(limb => Peg.limb(limb))

pub fn let_go() {
  @chosen = Draft {}
  @pointer = none
  @stroke = none
}

// A draft could otherwise outlive its scene, hang about in a show, or keep a taken eyelet.
task let_go_when_interrupted {
  restart on workshop.scene, workshop.act.rig, performance.is_on

  let_go()
}

// A point of the window, in the drawing's units.
fn on_stage(client_x: F64, client_y: F64) -> Point {
  box = page.rect("#theater") else panic("the pegs are drawn in the theater")
  at(client_x - box.x, client_y - box.y) * (layout.width / max(box.width, 1.0))
}

pub fn follow(client_x: F64, client_y: F64) {
  if @is_tying { @pointer = on_stage(client_x, client_y) }
}

// Tells the player if there's no eyelet for another string.
fn check_for_room() -> Bool {
  is_full = workshop.act.rig.free_eyelets().is_empty()
  if is_full {
    toasts.show("Every eyelet is taken. Cut a string to free one.", kind: :warning)
  }

  not is_full
}

// Ties the string if it has both its ends, and otherwise keeps it in hand.
fn choose(next: Draft) {
  if next.finished(workshop.act.rig) is some(cord) {
    workshop.tie(cord)
    let_go()
  } else if next == Draft {} {
    let_go()
  } else {
    @chosen = next
  }
}

fn press(peg: Peg) {
  if not check_for_room() { return }
  var next = copy @chosen
  if next.has(peg) { next.remove(peg) } else { next.add(peg) }
  choose(next)
}

// Buttons overlap, so the one that hears an event may not be the nearest.
fn aimed_at(event: PointerEvent, board: Pegboard) -> Peg? {
  board.peg_at(on_stage(event.client_x, event.client_y))
}

fn begin_stroke(event: PointerEvent, board: Pegboard) {
  if event.button != 0 or (@stroke is not none and event.id != @stroke_id) { return }
  if not check_for_room() { return }
  peg = aimed_at(event, board) else return let_go()
  start = on_stage(event.client_x, event.client_y)
  radius = start.distance_to(on_stage(event.client_x + event.width / 2.0, event.client_y))
  (@stroke, @stroke_id) = (Stroke(peg, board.middle(peg), radius, start), event.id)
}

fn move_stroke(event: PointerEvent, board: Pegboard) {
  if event.id == @stroke_id and edit @stroke is some(made) {
    made.move_to(on_stage(event.client_x, event.client_y), board)
  }
}

fn end_stroke(event: PointerEvent, board: Pegboard) {
  if event.id != @stroke_id { return }
  ended = @stroke.take() else return
  if not ended.is_drag { return press(ended.peg) }
  choose(
    ended.dropped(
      @chosen,
      board.peg_at(on_stage(event.client_x, event.client_y), within: drop_reach),
    )
  )
}

fn label(peg: Peg) -> Text {
  match peg {
    :anchor(anchor) => "Tie to the {anchor.label}"
    :eyelet(eyelet) => "Thread eyelet {eyelet + 1} (×{workshop.act.rig.eyelets[eyelet]})"
    :limb(limb) => "Tie to the {limb.label.lower_ascii()}"
  }
}

pub view Pegs(now: Figure) {
  live board = Pegboard { pegs: @pegs, rig: workshop.act.rig, now }

  // This one is drawn over its neighbors, so that it's the one to light up and give its name.
  var nearest: Peg? = none

  // A stroke is followed by a click, unless it went far or lasted long. That isn't another press.
  var expects_click = false

  for peg in @pegs key label(peg) {
    place = @board.middle(peg)
    color = if peg is :anchor(anchor) { anchor.movement.name } else { "none" }
    <button
      class="plain peg by-{color}"
      class.anchor={peg is :anchor(_)}
      class.eyelet={peg is :eyelet(_)}
      class.nearest={@nearest == peg}
      class.inviting={@draft.ends_at(peg)}
      style.left="{100.0 * place.x / layout.width}%"
      style.top="{100.0 * place.y / layout.height}%"
      aria-label={label(peg)}
      aria-pressed={@draft.has(peg)}
      data-tip={if @is_tying { none } else { some(label(peg)) }}
      on.pointerdown={
        @expects_click = true
        begin_stroke(event, @board)
      }
      on.pointermove={
        if @stroke is none {
          @nearest = aimed_at(event, @board)
        } else {
          move_stroke(event, @board)
        }
      }
      on.pointerup={end_stroke(event, @board)}
      on.lostpointercapture={if @stroke is not none and event.id == @stroke_id { let_go() }}
      on.click={
        if event.click_count == 0 or not @expects_click { press(peg) }
        @expects_click = false
      }
    ></button>
  }
}

// The string so far, from whatever it's tied to as far as the pointer.
pub view LooseEnd(now: Figure) {
  live rig = workshop.act.rig
  live eyelet = @draft.eyelet.map(eyelet => layout.eyelet_point(eyelet, @rig.eyelets.size))
  live tail = if @pointer is some(place) { "L {place.xy()}" } else { "" }

  if @draft.anchor is some(anchor) {
    start = if @eyelet is some(place) {
      route.path_to_eyelet(anchor, place, 0.0, now)
    } else {
      "M {layout.anchor_point(anchor, now).xy()}"
    }
    <path class="loose-end by-{anchor.movement.name}" d="{start} {@tail}"/>
  } else if @draft.limb is some(limb) {
    through = if @eyelet is some(place) { "L {place.xy()}" } else { "" }
    <path class="loose-end" d="M {layout.ring_point(limb, now.lift(limb)).xy()} {through} {@tail}"/>
  }
}

// What to do next with the string that's in hand.
pub live prompt: Text = match (@draft.anchor, @draft.limb) {
  (some(anchor), _) => "From the {anchor.label}, {@way} to a puppet's ring."
  (_, some(limb)) => "From the {limb.label.lower_ascii()}, {@way} to a button on the performer."
  else => "Now choose a button on the performer, and a puppet's ring."
}

live way: Text = if @draft.eyelet is some(eyelet) {
  "through eyelet {eyelet + 1},"
} else {
  "through an eyelet if you like,"
}
