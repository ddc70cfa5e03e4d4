// What the prompter pencils into the script, while he's checking the strings.
import icons { Icon }

import ../rules/cast { Pose }
import ../rules/prompter { Reach }
import ../rules/remarks
import ../workshop

pub view ReachMark(line: Pose) {
  live rig = workshop.act.rig
  live reach = prompter.reach(@rig, line)

  <span class="reach reach-{@reach.name}"><Icon name={icon_for(@reach)}/>{@reach.label}</span>
}

table icon_for(reach: Reach) -> icons.Drawing {
  :clean        => icons.sparkles
  :twitchy      => icons.zap
  :out_of_reach => icons.ban
}

// This goes under the line that's being practiced.
pub view Advice(line: Pose) {
  live rig = workshop.act.rig
  live best = prompter.best_gesture(@rig, line)
  live reason = prompter.reason(@rig, line)

  <div class="advice">
    if @reason is some(reason) {
      <p class="reason" role="status">{remarks.objection(reason.limbs(), line)}</p>
    }
    if @best is some(gesture) {
      <button class="small" on.click={workshop.set_gesture(gesture)}>
        <Icon name={icons.pencil}/>"Write the gesture"
      </button>
      <span>"on beat {workshop.beat + 1}"</span>
    }
  </div>
}
