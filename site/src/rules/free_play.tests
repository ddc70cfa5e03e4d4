import sim

import ./act { Beat }
import ./body { Anchor, Gesture }
import ./helpers { rig_of, solution_to }
import ./rig { Cord, Slack }
import ./show

test "a pose is told puppet by puppet" {
  expect narrate(Pose {}) == "Nobody moves."
  expect narrate(Pose { queen_head: 1, queen_hand: 3, dragon_head: 2, moon: 1 })
    == "The queen nods and waves. The dragon rears up. The moon peeps out."
}

test "a challenge's id lists the poses" {
  expect challenge_id(solution_to(0)) == "2-10000000-03000000-21000000"
  expect challenge_id(blank.first_act()) is none
}

test "a damaged challenge isn't read" {
  too_long = "1" + "-10000000".repeat(9)
  id = each(
    "",
    "2",
    "2-",
    "0-10000000",
    "11-10000000",
    "2-1000000",
    "2-40000000",
    "2-00000000",
    "2-1000000x",
    too_long,
  )
  expect read_challenge(id) is none
}

test "any challenge can be won for three coins with what its scene provides" (
  strings: [(Anchor, Limb, Slack); 10],
  gestures: [Gesture; 8],
) {
  cords = List.filled_by(Sim.below(11), eyelet => {
    (anchor, limb, slack) = strings[eyelet]
    Cord { anchor, eyelet, limb, slack }
  })

  beats = List.filled_by(1 + Sim.below(8), id => Beat { id, gesture: gestures[id] })
  played = Act { rig: rig_of(blank.eyelets, cords), beats }
  expect blank.allows(played)

  challenge = read_challenge(challenge_id(played) else return) else panic("it didn't read back")
  answer = Act {
    rig: rig_of(blank.eyelets, cords.filter(cord => challenge.limbs().has(cord.limb))),
    beats,
  }

  expect challenge.allows(answer)
  expect show.review(answer.rig, answer.gestures(), challenge.script(), challenge.par).coins() == 3
}
