import ./body { Pull }
import ./helpers { rig_of }
import ./rig { Cord }
import ./show { Twitch, run }

const to_queen = Cord { anchor: :left_elbow, eyelet: 0, limb: :queen_head }
const bows = [Pose { queen_head: 1 }, Pose { queen_head: 2 }, Pose { queen_head: 3 }]

// The beat that each line turns to.
fn beats_for(shrugs: [Pull]) -> List<Size> {
  verdicts = run(rig_of([1], [to_queen]), shrugs.map(shrug => Gesture { shrug }), bows)
  List.filled_by(bows.size, line => beat_for(line, verdicts))
}

test "a line turns to the beat that has its credit" {
  expect beats_for([3, 1, 1, 2, 0, 3, 3]) == [1, 3, 5]
}

test "a line with no credit counts on from the last credit, or the start, as far as the last beat" {
  expect beats_for([0, 0, 1, 3, 0, 0]) == [2, 3, 4]
  expect beats_for([3, 2, 0, 0]) == [0, 1, 2]
  expect beats_for([0, 1, 0]) == [1, 2, 2]
  expect beats_for([0]) == [0, 0, 0]
}

test "practice blames just the strings that are too high for its line, and credits nothing" {
  rig = rig_of([1, 2], [to_queen, Cord { ..to_queen, eyelet: 1 }])
  verdicts = List.filled_by(bows.size, line => compare(rig, Gesture { shrug: 2 }, bows, line))
  expect verdicts[0].twitches
    == [Twitch { limb: :queen_head, lift: 3, wanted: 1, culprits: [0, 1] }]
  expect verdicts[1].twitches == [Twitch { limb: :queen_head, lift: 3, wanted: 2, culprits: [1] }]
  expect verdicts[2].twitches.is_empty() and not verdicts[2].is_credited
}

test "a beat that matches a line is only credited for it if the show gives it that line" {
  (rig, gestures) = (rig_of([1], [to_queen]), [Gesture { shrug: 1 }, Gesture { shrug: 1 }])
  verdicts = run(rig, gestures, bows)
  expect match_of(compare(rig, gestures[0], bows, 0), verdicts[0]) == :credited
  expect match_of(compare(rig, gestures[1], bows, 0), verdicts[1]) == :uncredited
  expect match_of(compare(rig, gestures[0], bows, 1), verdicts[0]) == :missed
}
