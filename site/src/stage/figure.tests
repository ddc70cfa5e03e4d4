import ../rules/body { Anchor }
import ../rules/helpers { rig_of, solution_to }
import ../rules/repertoire
import ../rules/rig { Leverage, Slack }

// With only three limbs, most have several strings.
type Busy = Size where it < 3
type Strings = List<(Anchor, Leverage, Slack, Busy)> where it.size <= 10

// The milliseconds between two frames, as the theater limits them.
type FrameTime = Int where 0 <= it <= 250

fn rig_with(strings: Strings) -> Rig {
  limbs = [Limb.queen_head, :dragon_head, :moon]
  rig_of(
    strings.map(string => string.1),
    List.filled_by(strings.size, eyelet => {
      (anchor, _, slack, busy) = strings[eyelet]
      Cord { anchor, eyelet, limb: limbs[busy], slack }
    }),
  )
}

// Where the spec puts a limb, given how far the performer has got. It shares no code with Figure.
fn height_by_the_spec(rig: Rig, limb: Limb, pulls: [F64]) -> F64 {
  var height = 0.0
  for cord in rig.cords {
    pull = pulls[Int(cord.anchor.movement)]
    if cord.limb != limb or pull <= F64(cord.slack) { continue }
    demanded = (pull - F64(cord.slack)) * F64(rig.eyelets[cord.eyelet])
    if demanded > height { height = demanded }
  }

  if height > 3.0 { 3.0 } else { height }
}

test "the drawing comes to rest in just the pose that's judged" (from: Gesture, to: Gesture) {
  rig = solution_to(each(0..repertoire.scenes.size)).rig
  var now = Figure.holding(rig, from)
  for _ in 0..60 { now.advance(rig, to, 0.02) }
  expect now == Figure.holding(rig, to)
}

test "on the way to a gesture, a limb waits until its slack is taken up" {
  rig = solution_to(1).rig
  var now = Figure.at_rest()
  for _ in 0..60 {
    now.advance(rig, Gesture { shrug: 3 }, 0.02)
    expect (now.lift(:dragon_head) > 0.0) == (now.pull(:shrug) > 2.0)
    expect now.lift(:queen_head) == now.pull(:shrug)
  }
}

test "on every frame, each limb is where its strings put it, even if a gesture is cut short" (
  strings: Strings,
  moves: [(Gesture, [FrameTime; 6]); 4],
) {
  rig = rig_with(strings)
  var now = Figure.at_rest()
  for (gesture, frames) in moves {
    for ms in frames {
      now.advance(rig, gesture, F64(ms) / 1000.0)
      for limb in Limb.all {
        expect now.lift(limb) == height_by_the_spec(rig, limb, now.pulls)
      }
    }
  }
}

test "between two notches, leverage multiplies what's taken up, and the lead can change hands" {
  rig = rig_with([(:hat, 1, 0, 2), (:hat, 3, 1, 2)])
  heights = [0.5, 1.0, 1.25, 1.5, 1.75, 2.5].map(tip => {
    Figure { ..Figure.at_rest(), pulls: [0.0, tip, 0.0, 0.0] }.greatest_demand(rig, :moon)
  })

  expect heights == [0.5, 1.0, 1.25, 1.5, 2.25, 3.0]
}

test "within a second and a quarter, any rig is at rest in its pose, even one that's just been changed" (
  before: Strings,
  after: Strings,
  from: Gesture,
  to: Gesture,
) {
  (rig, ms) = (rig_with(after), each(5, 25, 250))
  var now = Figure.holding(rig_with(before), from)
  for _ in 0..1250 / ms { now.advance(rig, to, F64(ms) / 1000.0) }
  expect now == Figure.holding(rig, to)
}
