// Follows the mouse and the fingers over the stage. It says where they are and what they've done,
// and leaves it to tying.stet to say what that ties.
import page

import ./draft { Draft }
import ./layout
import ./pegboard { Peg, Pegboard }
import ./point { Point, at }
import ./stroke { Stroke }

// How near to a peg's middle a string has to be dropped, in the drawing's units.
const drop_reach = 52.0

// What has happened since a pointer went down on a peg.
data Contact {
  // There's one stroke at a time, and other fingers are ignored meanwhile.
  stroke: Stroke? = none,

  // A click comes after the stroke is over, unless that went far or lasted long.
  expects_click: Bool = false,
}

var contact = Contact {}

// The string as a drag is holding it, or else just as it was chosen.
pub fn holding(chosen: Draft) -> Draft {
  if @contact.stroke is some(made) and made.is_drag { made.holding(chosen) } else { chosen }
}

pub live is_down = @contact.stroke is not none

// Where the string's loose end is, while there's a pointer to follow.
pub var place: Point? = none

// A point of the window, in the drawing's units.
fn on_stage(client_x: F64, client_y: F64) -> Point {
  box = page.rect("#theater") else panic("the pegs are drawn in the theater")
  at(client_x - box.x, client_y - box.y) * (layout.width / max(box.width, 1.0))
}

fn spot_of(event: PointerEvent) -> Point { on_stage(event.client_x, event.client_y) }

pub fn follow(event: PointerEvent) { @place = spot_of(event) }

// Buttons overlap, so the one that hears an event may not be the nearest.
pub fn aimed_at(event: PointerEvent, board: Pegboard) -> Peg? { board.peg_at(spot_of(event)) }

pub fn dropped_at(event: PointerEvent, board: Pegboard) -> Peg? {
  board.peg_at(spot_of(event), within: drop_reach)
}

pub fn is_making_the_stroke(event: PointerEvent) -> Bool { @contact.stroke?.pointer_id == event.id }

// Hears any pointer go down on a peg, and returns whether it may begin a stroke.
pub fn go_down(event: PointerEvent) -> Bool {
  @contact.expects_click = true
  event.button == 0 and (not @is_down or is_making_the_stroke(event))
}

pub fn begin_stroke(peg: Peg, event: PointerEvent, board: Pegboard) {
  start = spot_of(event)
  radius = start.distance_to(on_stage(event.client_x + event.width / 2.0, event.client_y))
  @contact.stroke = Stroke(event.id, peg, board.middle(peg), radius, start)
}

pub fn move_stroke(event: PointerEvent, board: Pegboard) {
  if is_making_the_stroke(event) and edit @contact.stroke is some(made) {
    made.move_to(spot_of(event), board)
  }
}

// Returns the stroke, if this pointer was making it.
pub fn end_stroke(event: PointerEvent) -> Stroke? {
  if is_making_the_stroke(event) { @contact.stroke.take() } else { none }
}

// Whether a click is a press of its own, as a key's is, and not the last of a stroke.
pub fn is_a_press(click: PointerEvent) -> Bool {
  click.click_count == 0 or not @contact.expects_click
}

pub fn expect_no_click() { @contact.expects_click = false }

// This gives up any stroke, but its click is still to come.
pub fn stop_following() {
  @place = none
  @contact.stroke = none
}
