// Free play, where the script is written from whatever the puppets do. That script can then be sent
// to a friend as a scene to solve.
import ./act { Act, max_beats }
import ./body { Movement }
import ./cast { Lift, Limb, Pose }
import ./scene { Line, Scene }

pub const blank = Scene {
  id: "free-play",
  title: "Free Play",
  brief: "There's no script. Tie what you like, and the script writes itself. Then dare a friend to work out how you did it.",
  movements: Movement.all,
  eyelets: [1, 2, 1, 3, 1, 2, 1, 3, 2, 1],
  par: 10,
  lines: [],
  is_free_play: true,
}

// Free play's scene, with the script that this act plays.
pub fn written_by(played: Act) -> Scene {
  Scene { ..blank, lines: played.gestures().map(gesture => line_for(played.rig.pose(gesture))) }
}

fn line_for(pose: Pose) -> Line { Line { text: narrate(pose), pose } }

fn narrate(pose: Pose) -> Text {
  var deeds = Map<Text, List<Text>>()
  for limb in pose.raised() {
    deeds.get_or_insert(limb.owner, [])
      .push([limb.low, limb.middle, limb.high][pose.lift(limb) - 1])
  }

  if deeds.size == 0 { return "Nobody moves." }
  deeds.map((owner, verbs) => "{owner} {verbs.join(" and ")}.").join(" ")
}

// A challenge's id is all that there is to it: the par, and then a digit for each limb of each
// pose, as in "2-10000000-21000000". It's none if nothing moves.
pub fn challenge_id(played: Act) -> Text? {
  poses = played.gestures().map(gesture => played.rig.pose(gesture)).filter(pose => pose != Pose {})
  if poses.is_empty() { return none }
  digits = poses.map(pose => Limb.all.map(limb => "{pose.lift(limb)}").join(""))
  "{played.rig.cords.size}-{digits.join("-")}"
}

pub fn read_challenge(id: Str) -> Scene? {
  (first, some(rest)) = id.cut('-') else return none
  par = try Size.of(try first.parse_digits(10))
  var lines = List<Line>()
  for digits in rest.split('-') { lines.push(line_for(try read_pose(digits))) }
  if lines.size > max_beats or par < 1 or par > blank.eyelets.size { return none }
  Scene {
    ..blank,
    id,
    title: "A Friend's Challenge",
    brief: "Someone played this with {par.with_noun("string", "strings")}. Can you work out how?",
    par,
    lines,
    is_free_play: false,
  }
}

fn read_pose(digits: Str) -> Pose? {
  if digits.size != Limb.all.size { return none }
  var lifts = List<Lift>()
  for digit in digits.bytes { lifts.push(try Lift.of(try digit.to_digit(10))) }
  pose = Pose.of(limb => lifts[Int(limb)])
  if pose == Pose {} { none } else { pose }
}
