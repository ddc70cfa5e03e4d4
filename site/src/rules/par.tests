// Searches every way of rigging a scene, to show that its par can't be beaten.
//
// By `show.no_coin_is_unearned`, a clean show has a gesture that gives exactly each line's pose. So
// it's enough to look for such a rig, and the order of the beats doesn't come into it.
import ./act { Act, Beat }
import ./body { Anchor, Gesture, Pull }
import ./cast { Limb, Pose }
import ./free_play
import ./helpers { rig_of }
import ./repertoire { scenes }
import ./rig { Cord, Leverage, Rig, Slack }
import ./scene { Line, Scene }
import ./show

const pulls: List<Pull> = [0, 1, 2, 3]
const slacks: List<Slack> = [0, 1, 2]

fn every_gesture() -> List<Gesture> {
  pulls.flat_map(shrug => pulls.flat_map(tip => pulls.flat_map(kick => pulls.map(stomp => Gesture {
    shrug,
    tip,
    kick,
    stomp,
  }))))
}

// An act that plays the scene cleanly with at most this many strings, if there is one.
fn find_act(scene: Scene, most_cords: Int) -> Act? {
  // A string on a limb that the script never raises could be cut with no loss.
  search(
    scene,
    Rig(scene.eyelets),
    scene.limbs(),
    scene.lines.map(_ => every_gesture()),
    most_cords,
  )
}

// `limbs` are still to be rigged, and the first may have some strings already. For each line,
// `fitting` has the gestures that put the limbs before those at just the right heights.
fn search(
  scene: Scene,
  rig: Rig,
  limbs: [Limb],
  fitting: [List<Gesture>],
  most_cords: Int,
) -> Act? {
  limb = limbs.first() else return Act {
    rig,
    beats: List.filled_by(fitting.size, id => Beat { id, gesture: fitting[id][0] }),
  }

  narrowed = List.filled_by(
    fitting.size,
    line => fitting[line].filter(
      gesture => rig.lift(limb, gesture) == scene.lines[line].pose.lift(limb)
    ),
  )
  if narrowed.all(gestures => not gestures.is_empty()) {
    if search(scene, rig, limbs[1..], narrowed, most_cords) is some(found) { return found }
  }

  // This limb's next string has to leave one for each limb after it.
  if rig.cords.size + limbs.size > most_cords { return none }
  for cord in choices(scene, rig, limb) {
    var more = copy rig
    _ = more.tie(cord)
    if search(scene, more, limbs, fitting, most_cords) is some(found) { return found }
  }

  none
}

// Each different string that could be added. Free eyelets of one leverage are alike, and so are the
// anchors of one movement.
fn choices(scene: Scene, rig: Rig, limb: Limb) -> List<Cord> {
  eyelets = Map.of(rig.free_eyelets(), eyelet => (rig.eyelets[eyelet], eyelet)).values()
  anchors = Map.of(scene.anchors(), anchor => (anchor.movement, anchor)).values()
  anchors.flat_map(anchor => eyelets.flat_map(eyelet => slacks.map(slack => Cord {
    anchor,
    eyelet,
    limb,
    slack,
  })))
}

fn is_won_by(scene: Scene, act: Act) -> Bool {
  scene.allows(act) and show.review(act.rig, act.gestures(), scene.script(), scene.par).coins() == 3
}

test "a scene's par is the fewest strings that play it cleanly" {
  set_time_limit(120s)
  scene = scenes[each(0..scenes.size)]
  expect find_act(scene, scene.par - 1) is none
  expect find_act(scene, scene.par) is some(act) and is_won_by(scene, act)
}

test "only scenes 7 and 8 have more eyelets of a leverage than free play, and they need them all" {
  set_time_limit(120s)
  position = each(0..scenes.size)
  scene = scenes[position]
  var spare = copy free_play.blank.eyelets, shared = List<Leverage>()
  for leverage in scene.eyelets {
    if spare.find(leverage) is some(at) { shared.push(spare.remove(at)) }
  }

  if position < 6 {
    expect shared == scene.eyelets
  } else {
    expect find_act(Scene { ..scene, eyelets: shared }, shared.size) is none
  }
}

// A search that overlooked some rigs would pass the test above too easily.
test "the search matches any rig that's put to it" (
  strings: [(Anchor, Bool, Slack); 3],
  gestures: [Gesture; 8],
) {
  set_time_limit(120s)
  cords = List.filled_by(strings.size, eyelet => {
    (anchor, is_moon, slack) = strings[eyelet]
    Cord { anchor, eyelet, limb: if is_moon { :moon } else { :queen_head }, slack }
  })

  rig = rig_of([each(1, 2), each(1, 3), 2], cords)
  scene = Scene {
    ..free_play.blank,
    eyelets: rig.eyelets,
    lines: gestures.map(gesture => Line { text: "", pose: rig.pose(gesture) }),
    par: cords.size,
    is_free_play: false,
  }

  expect find_act(scene, scene.par) is some(act) and is_won_by(scene, act)
}

test "the search notices a par that's too generous" {
  referee = scenes[4]
  simpler = Scene { ..referee, lines: referee.lines[..2] }
  expect find_act(simpler, simpler.par - 2) is some(act) and is_won_by(simpler, act)
  expect find_act(simpler, simpler.par - 3) is none
}
