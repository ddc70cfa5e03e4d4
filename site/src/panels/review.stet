// What the crowd thought of the show.
import widgets/dialog

import ../performance
import ../playbill
import ../rules/remarks
import ../rules/show { Coins, Review }
import ../workshop

table title(coins: Coins) -> Str {
  0    => "The crowd drifts away"
  1    => "A polite cough"
  2    => "Warm applause"
  else => "Bravo! Bravissimo!"
}

pub view ReviewDialog(review: Review) {
  live coins = review.coins()
  live trouble = remarks.first_fault(workshop.verdicts, workshop.scene.script())

  <dialog.Dialog class="review" aria-label="Review" on.close={performance.stop()}>
    <h2>{title(@coins)}</h2>
    <ul>
      <Prize is_won={@coins >= 1} rule="Every line, in order">
        "{review.credited} of {review.lines} played"
      </Prize>
      <Prize is_won={@coins >= 2} rule="And no twitches">
        {review.twitches.with_noun("twitch", "twitches")}
      </Prize>
      <Prize is_won={@coins >= 3} rule="And {review.par.with_noun("string", "strings")} at most">
        "{review.cords} tied"
      </Prize>
    </ul>
    <footer>
      <button on.click={performance.stop()}>"Back to the strings"</button>
      if @trouble is some(beat) {
        <button class="primary" autofocus on.click={performance.stop_at(beat)}>
          "See what went wrong in beat {beat + 1}"
        </button>
      }
      if @coins > 0 and playbill.next is some(next) {
        <button
          class.primary={@trouble is none}
          autofocus={@trouble is none}
          on.click={playbill.open(next)}
        >
          "Next scene"
        </button>
      }
    </footer>
  </dialog.Dialog>
}

view Prize(is_won: Bool, rule: Str, children: view()) {
  <li>
    <span
      class="coin"
      class.won={is_won}
      role="img"
      aria-label={if is_won { "A coin" } else { "No coin" }}
    ></span>
    <strong>{rule}</strong>
    <span class="aside">children()</span>
  </li>
}
