// What the crowd thought of the show.
import widgets/dialog

import ../performance
import ../playbill
import ../progress
import ../rules/free_play
import ../rules/remarks
import ../rules/repertoire { scenes }
import ../rules/scene { Scene }
import ../rules/show { Coins, Review }
import ../workshop

table title(coins: Coins) -> Str {
  0    => "The crowd drifts away"
  1    => "A polite cough"
  2    => "Warm applause"
  else => "Bravo! Bravissimo!"
}

pub view ReviewDialog(review: Review) {
  live coins = review.coins()
  live trouble = remarks.first_fault(workshop.real_verdicts, workshop.scene.script())
  live takes_curtain_call = @coins > 0 and scenes.last() == workshop.scene

  <dialog.Dialog class="review" aria-label="Review" on.close={performance.stop()}>
    <h2>{title(@coins)}</h2>
    <ul>
      <Prize is_won={@coins >= 1} rule="Every line, in order">
        "{review.credited} of {review.lines} played"
      </Prize>
      <Prize is_won={@coins >= 2} rule="And no twitches">
        {review.twitches.with_noun("twitch", "twitches")}
      </Prize>
      <Prize is_won={@coins >= 3} rule="And {review.par.with_noun("string", "strings")} at most">
        "{review.cords} tied"
      </Prize>
    </ul>
    if @takes_curtain_call { <CurtainCall is_next_step={@trouble is none}/> }
    <footer>
      <button on.click={performance.stop()}>"Back to the strings"</button>
      if @trouble is some(beat) {
        <button class="primary" autofocus on.click={performance.stop_at(beat)}>
          "See what went wrong in beat {beat + 1}"
        </button>
      }
      if @coins > 0 and not @takes_curtain_call and playbill.next is some(next) {
        <button
          class.primary={@trouble is none}
          autofocus={@trouble is none}
          on.click={playbill.open(next)}
        >
          "Next scene"
        </button>
      }
    </footer>
  </dialog.Dialog>
}

// Its first offer is the dialog's main button, unless there's a fault to see first.
view CurtainCall(is_next_step: Bool) {
  live leads_to_free_play = is_next_step and progress.first_unfinished is none

  <section class="curtain-call" aria-label="Curtain call">
    <h3>"Curtain call"</h3>
    <p>
      "The whole company takes a bow, with "
      <strong>"{progress.takings} of {3 * scenes.size} coins"</strong>
      " in the hat."
    </p>
    <div class="offers">
      if progress.first_unfinished is some(at) {
        <button class.primary={is_next_step} autofocus={is_next_step} on.click={go_to(scenes[at])}>
          "Scene {at + 1}: {scenes[at].title}"
        </button>
      }
      <button
        class.primary={@leads_to_free_play}
        autofocus={@leads_to_free_play}
        on.click={go_to(free_play.blank)}
      >
        "Go to free play"
      </button>
    </div>
  </section>
}

// The scene that's offered may be this one, and opening that wouldn't close the review.
fn go_to(chosen: Scene) {
  performance.stop()
  if chosen != workshop.scene { playbill.open(chosen) }
}

view Prize(is_won: Bool, rule: Str, children: view()) {
  <li>
    <span
      class="coin"
      class.won={is_won}
      role="img"
      aria-label={if is_won { "A coin" } else { "No coin" }}
    ></span>
    <strong>{rule}</strong>
    <span class="aside">children()</span>
  </li>
}
