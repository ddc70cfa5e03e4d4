// The notes on the beat that's being rehearsed, which trace each twitch back along its string.
import icons { Icon }

import ../performance
import ../rules/remarks
import ../rules/show { Twitch }
import ../workshop

pub view Notes() {
  live verdict = workshop.verdict
  live is_clean = @verdict.is_credited and @verdict.twitches.is_empty()
  live headline = if workshop.scene.is_free_play {
    workshop.scene.lines[workshop.beat].text
  } else {
    remarks.headline(workshop.beat, @verdict, workshop.scene.script())
  }

  <div class="notes" role="status">
    <h2 class.clean={@is_clean}>{@headline}</h2>
    if remarks.stuck_since(workshop.beat, workshop.verdicts, workshop.scene.script())
        is some(beat) {
      <button class="link stuck" on.click={performance.stop_at(beat)}>
        "The script has been stuck since beat {beat + 1}"
      </button>
    }
    <ul>
      for twitch in @verdict.twitches key twitch.limb { <TwitchNote twitch={twitch}/> }
      for shortfall in remarks.shortfalls(workshop.act.rig, workshop.gesture, @verdict.wanted) {
        <li class="shortfall"><Icon name={icons.arrow_up}/><span>{shortfall}</span></li>
      }
    </ul>
  </div>
}

view TwitchNote(twitch: Twitch) {
  <li class="twitch">
    <Icon name={icons.zap}/>
    <strong>{remarks.complaint(twitch)}</strong>
    for index in twitch.culprits {
      cord = workshop.act.rig.cords.get(index) else continue
      <span
        class="trace by-{cord.anchor.movement.name}"
        on.pointerenter={workshop.spotlight(index)}
        on.pointerleave={workshop.spotlight(none)}
      >
        {remarks.trace_back(workshop.act.rig, cord, workshop.gesture).join(" ← ")}
      </span>
    }
  </li>
}
