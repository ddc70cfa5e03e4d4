import ../rules/body { Anchor, Gesture }
import ../rules/cast { Limb }
import ../rules/helpers { rig_of, solution_to }
import ../rules/repertoire { scenes }
import ../rules/rig { Cord, Rig }
import ./figure { Figure }
import ./layout
import ./point { at }

const mouse_id = 1
const finale = Rig(scenes[7].eyelets)

fn at_rest(rig: Rig) -> Pegboard {
  pegs = Anchor.all.map(anchor => Peg.anchor(anchor))
    + rig.free_eyelets().map(eyelet => Peg.eyelet(eyelet))
    + Limb.all.map(limb => Peg.limb(limb))
  Pegboard { pegs, rig, now: Figure.at_rest() }
}

// The eyelet that a drag takes from one end to the other, if it's heard `steps` times in each leg.
fn threaded(
  from: Peg,
  corners: [Point],
  to: Peg,
  steps: Int = 30,
  board: Pegboard = at_rest(finale),
) -> Size? {
  spots = [board.middle(from)].list() + corners.list() + [board.middle(to)].list()
  var made = Stroke(mouse_id, from, spots[0], 26.0, spots[0])
  for leg in 1..spots.size {
    for step in 1..=steps {
      made.move_to(spots[leg - 1] + (spots[leg] - spots[leg - 1]) * (F64(step) / F64(steps)), board)
    }
  }

  made.dropped(Draft {}, to).eyelet
}

fn rail(eyelet: Size) -> Point { layout.eyelet_point(eyelet, 10) }

test "two straight legs take the eyelet at their corner, for any ends, pose and speed" (
  gesture: Gesture,
  anchor: Anchor,
  limb: Limb,
  degrees: u16,
  is_quick: Bool,
) {
  position = each(3, 6, 7)
  (rig, now) = (Rig(scenes[position].eyelets), Figure.holding(solution_to(position).rig, gesture))
  board = Pegboard { ..at_rest(rig), now }
  steps = if is_quick { 1 } else { 20 }
  for eyelet in 0..rig.eyelets.size {
    // The corner may be anywhere on the eyelet.
    off_center = at([0.0, 10.0, 20.0][degrees % 3], 0.0).turned(F64(degrees))
    corner = board.middle(:eyelet(eyelet)) + off_center
    expect threaded(:anchor(anchor), [corner], :limb(limb), steps: steps, board: board) == eyelet
    expect threaded(:limb(limb), [corner], :anchor(anchor), steps: steps, board: board) == eyelet
  }
}

test "any other drag takes the last free eyelet that it crosses, however quickly" {
  steps = each(1, 30)
  expect threaded(:anchor(:hat), [], :limb(:knight_sword), steps: steps) == 5
  expect threaded(:anchor(:left_knee), [], :limb(:moon), steps: steps) is none

  // This goes the way that the string will: up the coat, along the rail and down to the ring.
  along = [at(120.0, 200.0), rail(0), rail(6)]
  expect threaded(:anchor(:left_elbow), along, :limb(:dragon_tail), steps: steps) == 6
  taken = rig_of(finale.eyelets, [Cord { anchor: :hat, eyelet: 6, limb: :moon }])
  expect threaded(
    :anchor(:left_elbow),
    along,
    :limb(:dragon_tail),
    steps: steps,
    board: at_rest(taken),
  ) == 5
}

test "a drag that ends where it began chooses no eyelet, and one between two rings lets go" {
  (board, ring) = (at_rest(finale), Peg.limb(:moon))
  start = board.middle(ring)
  var made = Stroke(mouse_id, ring, start, 26.0, start)
  for place in [rail(4), start] { made.move_to(place, board) }
  expect made.is_drag and made.holding(Draft {}) == Draft { limb: :moon, eyelet: 4 }
  expect made.dropped(Draft {}, ring) == Draft { limb: :moon }
  expect made.dropped(Draft {}, Peg.limb(:queen_hand)) == Draft {}
}
