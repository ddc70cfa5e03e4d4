// The script, with a column for each limb so that those that move together stand out.
import icons { Icon }

import ../performance
import ../rules/cast { Limb, Pose }
import ../rules/scene { Line }
import ../workshop
import ./prompting { Advice, ReachMark }

pub view Script() {
  live scene = workshop.scene
  var is_checking = false

  <section class="script" aria-label="Script">
    <h2>{@scene.title}</h2>
    <p class="brief">{@scene.brief}</p>
    if not @scene.is_free_play {
      <div class="aids">
        <p>"Press a line to practice."</p>
        <label>
          <input type="checkbox" role="switch" checked={edit @is_checking}/>"Check my strings"
        </label>
      </div>
    }
    <LimbNames/>
    <ol>
      for number, line in @scene.lines key number {
        <ScriptLine
          number={number}
          line={line}
          is_credited={number < performance.credited}
          is_checking={@is_checking}
        />
      }
    </ol>
    if not @scene.hint.is_empty() {
      <details><summary>"Ask the prompter"</summary><p>{@scene.hint}</p></details>
    }
  </section>
}

// On a phone, the script is off the screen while the squares are pressed, so this goes with them.
pub view CueCard() {
  live wanted = workshop.feedback.wanted
  live subject = if workshop.practiced is some(line) {
    "Practice: line {line + 1}"
  } else {
    "Beat {workshop.beat + 1}"
  }

  <div class="cue-card">
    <strong>
      "{@subject} wants {if @wanted == Pose {} { "every limb still" } else { "these heights" }}"
    </strong>
    <LimbNames/>
    <Heights pose={@wanted} is_compared/>
  </div>
}

view LimbNames() {
  <div class="lifts limbs" aria-hidden="true">
    for limb in workshop.scene.limbs() { <span>{limb.label.replace("'s", "")}</span> }
  </div>
}

view ScriptLine(number: Size, line: Line, is_credited: Bool, is_checking: Bool) {
  live is_awaited = workshop.feedback.awaited == number
  live is_practiced = workshop.practiced == number

  task keep_the_advice_in_sight {
    run while @is_practiced

    await next_draw()
    Window.scroll_into_view("line-{number + 1}")
  }

  fn toggle_practice() {
    performance.stop()
    if @is_practiced { workshop.end_practice() } else { workshop.start_practice(number) }
  }

  <li
    id="line-{number + 1}"
    class.awaited={@is_awaited}
    class.practiced={@is_practiced}
    class.credited={is_credited}
  >
    <p class.checked={is_checking}>
      <span class="mark">"{number + 1}"</span>
      if workshop.scene.is_free_play {
        <span class="words">{line.text}</span>
      } else {
        <button
          class="plain words"
          aria-label="Practice line {number + 1}: {line.text}"
          aria-pressed={@is_practiced}
          on.click={toggle_practice()}
        >
          {line.text}
        </button>
      }
      if is_credited {
        <Icon name={icons.check}/>
        <span class="sr-only">"Played."</span>
      }
      if is_checking { <ReachMark line={line.pose}/> }
    </p>
    // The names at the top of the script may have scrolled away.
    if @is_practiced { <LimbNames/> }
    <Heights pose={line.pose} is_compared={@is_awaited and not workshop.feedback.is_extra()}/>
    if is_checking and @is_practiced { <Advice line={line.pose}/> }
  </li>
}

view Heights(pose: Pose, is_compared: Bool) {
  <div class="lifts">
    for limb in workshop.scene.limbs() {
      <Wanted limb={limb} pose={pose} is_compared={is_compared}/>
    }
  </div>
}

// In the pose that the beat is compared with, each height is colored by whether the limb is there.
view Wanted(limb: Limb, pose: Pose, is_compared: Bool) {
  live wanted = pose.lift(limb)
  live lift = workshop.feedback.pose.lift(limb)

  <span
    class="wanted lift-{@wanted}"
    class.met={is_compared and @wanted > 0 and @lift == @wanted}
    class.over={is_compared and @lift > @wanted}
    role="img"
    aria-label="{limb.label} at {@wanted}"
  >
    "{@wanted}"
  </span>
}
