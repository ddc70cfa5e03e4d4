// Compares the prompter with a plain model of README.md's rules, which calls none of the real ones
// and tries only the scene's own movements.
import ./body { Anchor }
import ./helpers { rig_of, solution_to }
import ./repertoire { scenes }
import ./rig { Cord, Slack }
import ./scene { Scene }
import ./show { review }

// A gesture, and the heights that it gives, by the script's columns.
data Attempt { gesture: Gesture, heights: List<Int> }

fn attempts(scene: Scene, cords: [Cord]) -> List<Attempt> {
  var gestures: List<Gesture> = [Gesture {}]
  for movement in scene.movements {
    for earlier in copy gestures {
      for pull in 1..=3 {
        var gesture = earlier
        gesture.set(movement, pull)
        gestures.push(gesture)
      }
    }
  }

  gestures.map(gesture => Attempt {
    gesture,
    heights: scene.limbs().map(limb => height(scene, cords, limb, gesture)),
  })
}

fn height(scene: Scene, cords: [Cord], limb: Limb, gesture: Gesture) -> Int {
  cords
      .filter(cord => cord.limb == limb)
      .map(
        it => ((gesture.pull(it.anchor.movement) - it.slack) * scene.eyelets[it.eyelet]).clamp(0, 3)
      )
      .max()
    else 0
}

// This is none if the attempt doesn't play the line.
fn Attempt.twitches(self, wanted: [Int]) -> Int? {
  var count = 0
  for column, lift in wanted {
    if @heights[column] == lift { continue }
    if lift > 0 { return none }
    count += 1
  }

  count
}

fn keep_least(edit tried: List<Attempt>, measure: fn(Attempt) -> Int) {
  least = tried.map(measure).min()
  tried.retain(it => measure(it) == least)
}

// Every choice of so many of these columns, in a dictionary's order.
fn choices(columns: [Int], count: Int) -> List<List<Int>> {
  if count == 0 { return [[]] }
  var all = List<List<Int>>()
  for at, first in columns {
    for rest in choices(columns[at + 1..], count - 1) { all.push([first].list() + rest) }
  }

  all
}

fn first_clash(tried: [Attempt], wanted: [Int], columns: [Int]) -> List<Int>? {
  for count in 1..=columns.size {
    for chosen in choices(columns, count) {
      if not tried.any(it => chosen.all(column => it.heights[column] == wanted[column])) {
        return chosen
      }
    }
  }

  none
}

fn check_line(scene: Scene, rig: Rig, tried: [Attempt], line: Pose) {
  wanted = scene.limbs().map(limb => Int(line.lift(limb)))
  var playing = tried.filter(it => it.twitches(wanted) is not none)
  mark: Reach = if tried.any(it => it.heights == wanted) {
    :clean
  } else if playing.is_empty() {
    :out_of_reach
  } else {
    :twitchy
  }

  expect reach(rig, line) == mark

  columns =
    List.filled_by(wanted.size, at => Int(at)).filter(at => mark != :out_of_reach or wanted[at] > 0)
  expect reason(rig, line).map(it => it.limbs())
    == first_clash(tried, wanted, columns).map(clash => clash.map(column => scene.limbs()[column]))

  keep_least(edit playing, it => it.twitches(wanted) else panic("it plays the line"))
  keep_least(edit playing, it => Movement.all.sum(movement => it.gesture.pull(movement)))
  for movement in [Movement.shrug, :tip, :kick] {
    keep_least(edit playing, it => it.gesture.pull(movement))
  }

  expect playing.size <= 1 and best_gesture(rig, line) == playing.first()?.gesture
}

// A rig that's made at random seldom plays a line, so this spoils one that plays them all.
data Slip { cord: u8, anchor: u8?, limb: u8?, slack: Slack? }

test "the prompter agrees with a plain model" (number: u8, slips: List<Slip>) {
  set_time_limit(120s)
  position = Int(number) % scenes.size
  scene = scenes[position]
  (anchors, limbs) = (scene.anchors(), scene.limbs())
  var cords = copy solution_to(position).rig.cords
  for slip in slips {
    edit cord = cords[Int(slip.cord) % cords.size]
    if slip.anchor is some(at) { cord.anchor = anchors[Int(at) % anchors.size] }
    if slip.limb is some(at) { cord.limb = limbs[Int(at) % limbs.size] }
    if slip.slack is some(slack) { cord.slack = slack }
  }

  tried = attempts(scene, cords)
  for line in scene.script() { check_line(scene, rig_of(scene.eyelets, cords), tried, line) }
}

test "given the right strings, the prompter's gestures win every scene" {
  position = each(0..scenes.size)
  (scene, rig) = (scenes[position], solution_to(position).rig)
  gestures = scene.script().filter_map(line => best_gesture(rig, line))
  expect review(rig, gestures, scene.script(), scene.par).coins() == 3
}

test "a tie goes to the smallest shrug, then tip, then kick" {
  var rig = Rig([1, 1, 1, 1])
  for eyelet, anchor in [Anchor.left_elbow, :hat, :left_knee, :right_knee] {
    expect rig.tie(Cord { anchor, eyelet, limb: :moon })
    best = best_gesture(rig, Pose { moon: 2 }) else panic("it's in reach")
    expect best.pull(anchor.movement) == 2 and best.notches() == 2
  }
}

test "of two pairs that clash, the reason is the one that starts further left, though it ends later" {
  rig = rig_of(
    [1, 1, 1, 1],
    [
      Cord { anchor: :hat, eyelet: 0, limb: :queen_hand },
      Cord { anchor: :hat, eyelet: 1, limb: :knight_sword },
      Cord { anchor: :left_knee, eyelet: 2, limb: :moon },
      Cord { anchor: :left_knee, eyelet: 3, limb: :queen_head },
    ],
  )
  line = Pose { queen_head: 1, queen_hand: 1, knight_sword: 2, moon: 2 }
  expect reason(rig, line).map(it => it.limbs()) == some([:queen_head, :moon])
}
