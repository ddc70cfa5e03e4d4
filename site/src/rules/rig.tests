import ./helpers { rig_of }

const to_queen = Cord { anchor: :left_elbow, eyelet: 0, limb: :queen_head }
const to_dragon = Cord { anchor: :right_elbow, eyelet: 1, limb: :dragon_head, slack: 2 }

test "a small shrug nods the queen, and a large one also wakes the dragon" {
  rig = rig_of([1, 1], [to_queen, to_dragon])
  expect rig.pose(Gesture {}) == Pose {}
  expect rig.pose(Gesture { shrug: 1 }) == Pose { queen_head: 1 }
  expect rig.pose(Gesture { shrug: 2 }) == Pose { queen_head: 2 }
  expect rig.pose(Gesture { shrug: 3 }) == Pose { queen_head: 3, dragon_head: 1 }
  expect rig.pose(Gesture { tip: 3, kick: 3, stomp: 3 }) == Pose {}
}

test "leverage multiplies what's left after the slack, until the joint stops the limb" {
  expect lift_for(1, 1, 3) == 0
  expect lift_for(2, 1, 2) == 2
  expect lift_for(3, 2, 2) == 2
  expect lift_for(3, 1, 2) == 3
}

test "two strings on a limb don't add up, whichever was tied first" {
  from_hat = Cord { anchor: :hat, eyelet: 1, limb: :queen_head }
  for rig in [rig_of([1, 2], [to_queen, from_hat]), rig_of([1, 2], [from_hat, to_queen])] {
    expect rig.lift(:queen_head, Gesture { shrug: 1, tip: 1 }) == 2
    expect rig.lift(:queen_head, Gesture { shrug: 2, tip: 1 }) == 2
    expect rig.lift(:queen_head, Gesture { shrug: 3, tip: 1 }) == 3
  }
}

test "an eyelet takes one string, and is free again once that's cut" {
  var rig = rig_of([1, 2], [to_queen])
  expect not rig.tie(Cord { ..to_dragon, eyelet: 0 })
  expect not rig.tie(Cord { ..to_dragon, eyelet: 2 })
  expect rig.free_eyelets() == [1]
  rig.cut(0)
  expect rig.free_eyelets() == [0, 1]
}

test "a string that's moved to a taken eyelet changes places with the one that's there" {
  var rig = rig_of([1, 2, 3], [to_queen, to_dragon])
  rig.reroute(0, 1)
  expect rig.cords.map(cord => cord.eyelet) == [1, 0]
  rig.reroute(1, 2)
  expect rig.cords.map(cord => cord.eyelet) == [1, 2]
}
