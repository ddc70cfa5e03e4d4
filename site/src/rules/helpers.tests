import ./act { Act, Beat }
import ./body { Anchor, Gesture, Pull }
import ./cast { Limb }
import ./repertoire
import ./rig { Cord, Leverage, Rig, Slack }

pub fn rig_of(eyelets: [Leverage], cords: [Cord]) -> Rig {
  var rig = Rig(eyelets)
  for cord in cords {
    if not rig.tie(cord) { panic("eyelet {cord.eyelet} isn't free") }
  }

  rig
}

// A string is its anchor, eyelet, limb and slack. A gesture is its shrug, tip, kick and stomp.
data Solution { cords: List<(Anchor, Size, Limb, Slack)>, gestures: List<(Pull, Pull, Pull, Pull)> }

const solutions: List<Solution> = [
  Solution {
    cords: [(:left_elbow, 0, :queen_head, 0), (:hat, 1, :queen_hand, 0)],
    gestures: [(1, 0, 0, 0), (0, 3, 0, 0), (2, 1, 0, 0)],
  },
  Solution {
    cords: [(:left_elbow, 0, :queen_head, 0), (:right_elbow, 2, :dragon_head, 2)],
    gestures: [(1, 0, 0, 0), (2, 0, 0, 0), (3, 0, 0, 0)],
  },
  Solution {
    cords: [
      (:left_knee, 0, :knight_leg, 0), (:left_knee, 1, :knight_sword, 1),
      (:left_knee, 3, :dragon_tail, 2),
    ],
    gestures: [(0, 0, 1, 0), (0, 0, 2, 0), (0, 0, 3, 0), (0, 0, 1, 0)],
  },
  Solution {
    cords: [
      (:left_elbow, 0, :queen_head, 1), (:left_elbow, 1, :queen_hand, 0), (:hat, 2, :moon, 0),
      (:hat, 3, :dragon_head, 2),
    ],
    gestures: [(0, 1, 0, 0), (1, 2, 0, 0), (0, 3, 0, 0), (2, 3, 0, 0), (3, 0, 0, 0)],
  },
  Solution {
    cords: [
      (:left_elbow, 0, :queen_hand, 1), (:right_knee, 1, :queen_hand, 1),
      (:left_elbow, 2, :knight_sword, 0), (:right_knee, 3, :dragon_head, 0),
    ],
    gestures: [(1, 0, 0, 0), (3, 0, 0, 0), (0, 0, 0, 2), (2, 0, 0, 3), (2, 0, 0, 2)],
  },
  Solution {
    cords: [
      (:left_knee, 0, :queen_head, 1), (:left_elbow, 1, :queen_hand, 0),
      (:left_knee, 2, :knight_leg, 0), (:right_knee, 3, :knight_sword, 1),
      (:right_elbow, 5, :dragon_wing, 2), (:right_knee, 6, :dragon_tail, 0),
    ],
    gestures: [(1, 0, 1, 0), (0, 0, 2, 1), (2, 0, 0, 2), (3, 0, 0, 1), (1, 0, 3, 0), (3, 0, 2, 3)],
  },
  Solution {
    cords: [
      (:left_elbow, 0, :queen_head, 0), (:left_elbow, 1, :queen_hand, 2),
      (:left_knee, 2, :knight_leg, 0), (:right_knee, 3, :knight_sword, 0), (:hat, 4, :moon, 0),
      (:hat, 5, :dragon_head, 1), (:left_knee, 6, :dragon_tail, 2),
      (:right_knee, 7, :dragon_head, 2),
    ],
    gestures: [(1, 1, 0, 0), (2, 1, 1, 0), (2, 2, 0, 1), (0, 3, 3, 0), (0, 0, 2, 3), (3, 0, 0, 2)],
  },
  Solution {
    cords: [
      (:left_elbow, 0, :queen_hand, 0), (:right_knee, 1, :queen_head, 2),
      (:left_elbow, 2, :knight_sword, 1), (:right_knee, 3, :knight_leg, 0), (:hat, 4, :moon, 0),
      (:hat, 5, :dragon_wing, 1), (:left_knee, 6, :dragon_head, 0),
      (:left_knee, 7, :dragon_tail, 2), (:right_knee, 8, :dragon_tail, 2),
    ],
    gestures: [
      (1, 1, 0, 0), (0, 2, 1, 0), (0, 3, 3, 0), (2, 0, 0, 1), (3, 0, 2, 2), (0, 0, 0, 3),
      (3, 3, 1, 3),
    ],
  },
]

// An act that earns three coins in the scene that has this position in the repertoire.
pub fn solution_to(position: Size) -> Act {
  Solution { cords, gestures } = solutions[position]
  Act {
    rig: rig_of(
      repertoire.scenes[position].eyelets,
      cords.map(((anchor, eyelet, limb, slack)) => Cord { anchor, eyelet, limb, slack }),
    ),
    beats: List.filled_by(gestures.size, id => {
      (shrug, tip, kick, stomp) = gestures[id]
      Beat { id, gesture: Gesture { shrug, tip, kick, stomp } }
    }),
  }
}
