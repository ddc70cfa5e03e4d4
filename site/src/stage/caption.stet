// The words on the stage: the line that a show is playing, or the prompt while a string is in hand.
// The prompt has nothing to do with the prompter, who checks the strings.
import ../performance
import ../workshop
import ./draft { Draft }
import ./tying

pub view Caption() {
  <p class="caption" class.prompt={tying.is_tying} role="status">
    if tying.is_tying {
      {prompt_for(tying.draft)}
    } else if performance.phase == :holding and workshop.feedback.is_credited {
      <em>{workshop.scene.lines[workshop.feedback.awaited].text}</em>
    }
  </p>
}

// What to do next with this string.
fn prompt_for(held: Draft) -> Text {
  way = if held.eyelet is some(eyelet) { "eyelet {eyelet + 1}" } else { "an eyelet if you like" }
  match (held.anchor, held.limb) {
    (some(anchor), _) => "From the {anchor.label}, through {way}, to a puppet's ring."
    (_, some(limb)) =>
      "From the {limb.label.lower_ascii()}, through {way}, to a button on the performer."
    else => "Now choose a button on the performer, and a puppet's ring."
  }
}
