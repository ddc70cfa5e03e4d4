// The notes on the beat that's being rehearsed, which trace each twitch back along its string.
import icons { Icon }

import ../performance
import ../rules/remarks
import ../rules/show { Twitch, strikes }
import ../workshop

pub view Notes() {
  live verdict = workshop.verdict
  live is_practice = workshop.practiced is not none
  live is_match = @is_practice and strikes(@verdict.pose, @verdict.wanted)
  live is_clean = (@verdict.is_credited or @is_match) and @verdict.twitches.is_empty()
  live headline = if workshop.scene.is_free_play {
    workshop.scene.lines[workshop.beat].text
  } else if @is_practice {
    remarks.practice_headline(workshop.beat, @verdict)
  } else {
    remarks.headline(workshop.beat, @verdict, workshop.scene.script())
  }

  live count = @verdict.twitches.size

  // The position of the twitch that the player has stepped to.
  var chosen = 0

  task start_from_the_top {
    restart on workshop.scene.id, workshop.beat, workshop.practiced, @count

    @chosen = 0
    Window.scroll("remarks", 0, 0)
  }

  fn step_to_next_twitch() {
    @chosen = (@chosen + 1) % @count
    Window.scroll_into_view("twitch-{@chosen}")
  }

  <div class="notes" role="status" tabindex="-1">
    <header>
      if @count > 0 or @is_practice {
        <div class="tools">
          if @count > 0 {
            <strong class="tally">{@count.with_noun("twitch", "twitches")}</strong>
          } else {
            <span class="muted">"No twitches"</span>
          }
          if @count > 1 {
            <button class="small next" on.click={step_to_next_twitch()}>
              "Next twitch"<Icon name={icons.chevron_down}/>
            </button>
          }
          if @is_practice {
            <button class="small end-practice" on.click={workshop.end_practice()}>
              "End practice"
            </button>
          }
        </div>
      }
      <h2 class.clean={@is_clean}>{@headline}</h2>
      if workshop.practiced is some(line) {
        if @is_match and not workshop.verdicts[workshop.beat].earns(line) {
          <p class="no-credit">"It wouldn't get that line's credit in the show."</p>
        }
      } else if remarks.stuck_since(workshop.beat, workshop.verdicts, workshop.scene.script())
          is some(beat) {
        <button class="link stuck" on.click={performance.stop_at(beat)}>
          "The script has been stuck since beat {beat + 1}"
        </button>
      }
    </header>
    <div class="remarks" id="remarks">
      <ul>
        for position, twitch in @verdict.twitches key twitch.limb {
          <TwitchNote
            twitch={twitch}
            position={position}
            count={@count}
            is_chosen={position == @chosen}
          />
        }
        for shortfall in remarks.shortfalls(workshop.act.rig, workshop.gesture, @verdict.wanted) {
          <li class="shortfall"><Icon name={icons.arrow_up}/><span>{shortfall}</span></li>
        }
      </ul>
    </div>
  </div>
}

view TwitchNote(twitch: Twitch, position: Size, count: Size, is_chosen: Bool) {
  <li class="twitch" id="twitch-{position}" class.chosen={is_chosen and count > 1}>
    <Icon name={icons.zap}/>
    <p>
      <strong>{remarks.complaint(twitch)}</strong>
      if count > 1 { " " <small>"{position + 1} of {count}"</small> }
    </p>
    for index in twitch.culprits {
      cord = workshop.act.rig.cords.get(index) else continue
      <span
        class="trace by-{cord.anchor.movement.name}"
        on.pointerenter={workshop.spotlight(index)}
        on.pointerleave={workshop.spotlight(none)}
      >
        {remarks.trace_back(workshop.act.rig, cord, workshop.gesture).join(" ← ")}
      </span>
    }
  </li>
}
