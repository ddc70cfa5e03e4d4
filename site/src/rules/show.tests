import ./body { Anchor, Pull }
import ./helpers { rig_of }
import ./rig { Cord, Leverage, Slack }

const to_queen = Cord { anchor: :left_elbow, eyelet: 0, limb: :queen_head }
const to_dragon = Cord { anchor: :left_elbow, eyelet: 1, limb: :dragon_head, slack: 1 }
const nod = Pose { queen_head: 1 }
const bow = Pose { queen_head: 2 }

fn shrugs(sizes: [Pull]) -> List<Gesture> { sizes.map(size => Gesture { shrug: size }) }

fn credited(sizes: [Pull], script: [Pose]) -> List<Bool> {
  run(rig_of([1], [to_queen]), shrugs(sizes), script).map(verdict => verdict.is_credited)
}

test "a pose that comes too early gets no credit, and can be struck again in its turn" {
  expect credited([2, 1], [nod, bow]) == [false, true]
  expect credited([2, 1, 0, 2], [nod, bow]) == [false, true, false, true]
}

test "a pose is credited once, and one that's scripted twice has to be struck twice" {
  expect credited([1, 1, 1], [nod, bow]) == [true, false, false]
  expect credited([1, 1, 1], [nod, nod]) == [true, true, false]
  expect credited([], [nod]) == [] and credited([0], []) == [false]
}

test "a twitch doesn't cost the pose its credit, and is traced to its string" {
  [verdict] = run(rig_of([1, 1], [to_queen, to_dragon]), shrugs([2]), [bow]) else panic("one beat")
  expect verdict.is_credited
  expect verdict.twitches == [Twitch { limb: :dragon_head, lift: 1, wanted: 0, culprits: [1] }]
}

test "every string that pulls too far is blamed, and one that stays within bounds isn't" {
  cords = [to_queen, Cord { ..to_queen, eyelet: 1, slack: 1 }, Cord { ..to_queen, eyelet: 2 }]
  expect find_twitches(rig_of([1, 1, 2], cords), Gesture { shrug: 2 }, nod)
    == [Twitch { limb: :queen_head, lift: 3, wanted: 1, culprits: [0, 2] }]
}

test "a limb twitches once on a beat, however many strings pull it, and again on the next" {
  cords = [to_queen, Cord { ..to_queen, eyelet: 1 }, Cord { ..to_dragon, eyelet: 2 }]
  rig = rig_of([1, 1, 1], cords)
  expect review(rig, shrugs([2]), [nod], 3).twitches == 2
  expect review(rig, shrugs([2, 2, 1, 1]), [nod], 3).twitches == 5
}

test "a limb that rises on an extra beat twitches, and one that falls short at the end doesn't" {
  verdicts =
    run(rig_of([1], [to_queen]), shrugs([1, 0, 2, 1, 3, 2, 1]), [bow, bow, Pose { queen_head: 3 }])
  expect verdicts.map(verdict => verdict.played_on)
    == [some(2), some(2), none, some(5), some(5), none, none]
  expect verdicts.map(verdict => verdict.twitches.size) == [1, 0, 0, 1, 1, 0, 0]
  expect verdicts[4].twitches == [Twitch { limb: :queen_head, lift: 3, wanted: 0, culprits: [0] }]
}

test "coins go to the whole script, then to no twitches, then to few strings" {
  lean = rig_of([1, 1], [to_queen])
  twitchy = rig_of([1, 1], [to_queen, to_dragon])
  expect review(lean, shrugs([1]), [nod, bow], 1).coins() == 0
  expect review(twitchy, shrugs([1, 2]), [nod, bow], 2).coins() == 1
  expect review(twitchy, shrugs([1]), [nod], 1).coins() == 2
  expect review(lean, shrugs([1, 2]), [nod, bow], 1).coins() == 3

  // A movement after the last line is a twitch too.
  expect review(lean, shrugs([1, 2, 2]), [nod, bow], 1).coins() == 1
}

test "a rig plays its own poses cleanly" (
  strings: List<(Anchor, Leverage, Slack, Limb)>,
  gestures: List<Gesture>,
) {
  var rig = Rig(strings.map(string => string.1))
  for eyelet, (anchor, _, slack, limb) in strings {
    expect rig.tie(Cord { anchor, eyelet, limb, slack })
  }

  expect review(rig, gestures, gestures.map(gesture => rig.pose(gesture)), strings.size).coins()
    == 3
}
