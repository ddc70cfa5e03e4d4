import ../rules/helpers { solution_to }
import ../rules/repertoire

test "the drawing comes to rest in just the pose that's judged" (from: Gesture, to: Gesture) {
  rig = solution_to(each(0..repertoire.scenes.size)).rig
  var now = Figure.holding(rig, from)
  for _ in 0..60 { now.advance(rig, to, 0.02) }
  expect now == Figure.holding(rig, to)
}

test "on the way to a gesture, a limb waits until its slack is taken up" {
  rig = solution_to(1).rig
  var now = Figure {}
  for _ in 0..60 {
    now.advance(rig, Gesture { shrug: 3 }, 0.02)
    expect (now.lift(:dragon_head) > 0.0) == (now.pull(:shrug) > 2.0)
    expect now.lift(:queen_head) == now.pull(:shrug)
  }
}
