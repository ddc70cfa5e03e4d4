// The notes on the beat that's being rehearsed, which trace each twitch back along its string.
import icons { Icon }

import ../performance
import ../rules/practice
import ../rules/remarks
import ../rules/show { Twitch }
import ../workshop

live twitch_count = workshop.feedback.twitches.size

// The position of the twitch that the player has stepped to.
var chosen_twitch = 0

fn step_to_next_twitch() {
  @chosen_twitch = (@chosen_twitch + 1) % @twitch_count
  Window.scroll_into_view("twitch-{@chosen_twitch}")
}

pub view Notes() {
  <div class="notes" role="status" tabindex="-1">
    <header>
      <Tools/>
      if workshop.scene.is_free_play {
        <FreePlayHeadline/>
      } else if workshop.practiced is none {
        <ShowHeadline/>
      } else {
        <PracticeHeadline/>
      }
    </header>
    <Remarks/>
  </div>
}

view Tools() {
  live is_practice = workshop.practiced is not none

  if @twitch_count > 0 or @is_practice {
    <div class="tools">
      if @twitch_count > 0 {
        <strong class="tally">{@twitch_count.with_noun("twitch", "twitches")}</strong>
      } else {
        <span class="muted">"No twitches"</span>
      }
      if @twitch_count > 1 {
        <button class="small next" on.click={step_to_next_twitch()}>
          "Next twitch"<Icon name={icons.chevron_down}/>
        </button>
      }
      if @is_practice {
        <button class="small end-practice" on.click={workshop.end_practice()}>
          "End practice"
        </button>
      }
    </div>
  }
}

// Each beat of free play writes its own line, so it always plays that cleanly.
view FreePlayHeadline() {
  <h2 class="clean">{workshop.scene.lines[workshop.beat].text}</h2>
}

view ShowHeadline() {
  live script = workshop.scene.script()

  <h2 class.clean={workshop.feedback.is_clean()}>
    {remarks.headline(workshop.beat, workshop.feedback, @script)}
  </h2>
  if remarks.stuck_since(workshop.beat, workshop.real_verdicts, @script) is some(beat) {
    <button class="link stuck" on.click={performance.stop_at(beat)}>
      "The script has been stuck since beat {beat + 1}"
    </button>
  }
}

view PracticeHeadline() {
  live outcome = practice.match_of(workshop.feedback, workshop.real_verdicts[workshop.beat])

  <h2 class.clean={@outcome != :missed and @twitch_count == 0}>
    {remarks.practice_headline(workshop.beat, workshop.feedback, @outcome)}
  </h2>
  if @outcome == :uncredited {
    <p class="no-credit">"It wouldn't get that line's credit in the show."</p>
  }
}

// The part of the notes that scrolls: each twitch, and then each limb that falls short.
view Remarks() {
  live verdict = workshop.feedback

  task start_from_the_top {
    restart on workshop.scene.id, workshop.beat, workshop.practiced, @twitch_count

    @chosen_twitch = 0
    Window.scroll("remarks", 0, 0)
  }

  <div class="remarks" id="remarks">
    <ul>
      for position, twitch in @verdict.twitches key twitch.limb {
        <TwitchNote twitch={twitch} position={position}/>
      }
      for shortfall in remarks.shortfalls(workshop.act.rig, workshop.gesture, @verdict.wanted) {
        <li class="shortfall"><Icon name={icons.arrow_up}/><span>{shortfall}</span></li>
      }
    </ul>
  </div>
}

view TwitchNote(twitch: Twitch, position: Size) {
  live is_one_of_several = @twitch_count > 1

  <li
    class="twitch"
    id="twitch-{position}"
    class.chosen={@is_one_of_several and position == @chosen_twitch}
  >
    <Icon name={icons.zap}/>
    <p>
      <strong>{remarks.complaint(twitch)}</strong>
      if @is_one_of_several { " " <small>"{position + 1} of {@twitch_count}"</small> }
    </p>
    for index in twitch.culprits {
      cord = workshop.act.rig.cords.get(index) else continue
      <span
        class="trace by-{cord.anchor.movement.name}"
        on.pointerenter={workshop.spotlight(index)}
        on.pointerleave={workshop.spotlight(none)}
      >
        {remarks.trace_back(workshop.act.rig, cord, workshop.gesture).join(" ← ")}
      </span>
    }
  </li>
}
