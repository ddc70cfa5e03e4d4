// A scene is a script, and what the performer has to play it with.
import ./act { Act, Beat }
import ./body { Anchor, Gesture, Movement }
import ./cast { Limb, Pose }
import ./rig { Cord, Leverage, Rig }

pub data Line { text: Text, pose: Pose }

pub data Scene {
  key id: Text,
  title: Text,
  brief: Text,
  hint: Text = "",
  movements: List<Movement>,
  eyelets: List<Leverage>,
  lines: List<Line>,

  // The number of strings that earns the third coin.
  par: Size,
  is_free_play: Bool = false,

  // The first scenes start with a little of the work done, to show how it goes.
  first_cords: List<Cord> = [],
  first_gestures: List<Gesture> = [],
}

pub fn Scene.script(self) -> List<Pose> {
  claim result.size == @lines.size and every at, line in @lines { result[at] == line.pose }

  @lines.map(line => line.pose)
}

pub fn Scene.anchors(self) -> List<Anchor> {
  Anchor.all.filter(anchor => @movements.has(anchor.movement))
}

// The limbs that strings may be tied to, which are those that the script uses, or all in free play.
pub fn Scene.limbs(self) -> List<Limb> {
  Limb.all.filter(limb => @is_free_play or @lines.any(line => line.pose.lift(limb) > 0))
}

// The act that a player starts from, which has a beat for each line. Free play has no lines to go
// by, and starts with four.
pub fn Scene.first_act(self) -> Act {
  var rig = Rig(@eyelets)
  for cord in @first_cords { _ = rig.tie(cord) }
  beats = List.filled_by(if @is_free_play { 4 } else { @lines.size }, id => Beat {
    id,
    gesture: @first_gestures.get(id) else Gesture {},
  })

  Act { rig, beats }
}

// Whether an act uses only what this scene provides. A saved one might not.
pub fn Scene.allows(self, candidate: Act) -> Bool {
  // No act gets leverage or a movement that its scene lacks, so par is judged on equal terms.
  claim if result {
    candidate.rig.eyelets == @eyelets
      and every cord in candidate.rig.cords { @movements.has(cord.anchor.movement) }
  }

  // An act that's refused is lost to its player, so there has to be something wrong with it.
  claim if not result {
    candidate.rig.eyelets != @eyelets
      or not candidate.has_distinct_ids()
      or any cord in candidate.rig.cords {
        not @movements.has(cord.anchor.movement)
          or (not @is_free_play and every line in @lines { line.pose.lift(cord.limb) == 0 })
      }
  }

  candidate.rig.eyelets == @eyelets
    and candidate.has_distinct_ids()
    and candidate.rig.cords.all(cord => @anchors().has(cord.anchor) and @limbs().has(cord.limb))
}
