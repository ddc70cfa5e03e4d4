import ./act { Act }
import ./free_play
import ./helpers { rig_of, solution_to }
import ./show

fn coins(scene: Scene, act: Act) -> Int {
  show.review(act.rig, act.gestures(), scene.script(), scene.par).coins()
}

test "every scene can be played for three coins with what it provides" {
  position = each(0..scenes.size)
  expect scenes[position].allows(solution_to(position))
  expect coins(scenes[position], solution_to(position)) == 3
  expect solution_to(position).rig.cords.size == scenes[position].par
}

test "no scene starts out solved, and each has a spare eyelet" {
  scene = scenes[each(0..scenes.size)]
  expect scene.allows(scene.first_act())
  expect scene.first_act().rig.cords == scene.first_cords
  expect coins(scene, scene.first_act()) < 2
  expect scene.eyelets.size > scene.par
}

test "every line moves a limb, so that none can be taken for a pause" {
  expect scenes.all(scene => scene.script().all(pose => not pose.raised().is_empty()))
}

test "an act from another scene isn't allowed" {
  expect not good_morning.allows(solution_to(1))
  expect not sleeping_dragons.allows(solution_to(0))
  expect not serenade.allows(solution_to(4))
}

test "an act is refused for any one thing that its scene lacks" {
  fair = solution_to(0)
  (cords, beats) = (fair.rig.cords, fair.beats)
  expect good_morning.allows(fair)
  expect not good_morning.allows(Act { rig: rig_of([1, 1, 2], cords), beats })
  expect not good_morning.allows(Act { rig: rig_of([1, 1, 1, 1], cords), beats })
  expect not good_morning.allows(Act { ..fair, beats: [beats[0], beats[0]] })
  for stray in [Cord { ..cords[0], anchor: :left_knee }, Cord { ..cords[0], limb: :moon }] {
    expect not good_morning.allows(Act { rig: rig_of([1, 1, 1], [stray]), beats })
  }
}

test "each scene has its own id, under which its coins are kept, and no challenge can take it" {
  ids = scenes.map(scene => scene.id) + [free_play.blank.id]
  expect Set.of(ids).size == ids.size
  expect ids.all(id => free_play.read_challenge(id) is none)
}

test "an act has from one to eight beats, each with its own id" {
  var act = good_morning.first_act()
  act.remove_beat(1)
  for _ in 0..10 { act.add_beat() }
  expect act.beats.size == 8 and act.has_distinct_ids()
  for _ in 0..10 { act.remove_beat(0) }
  expect act.beats.size == 1
}
