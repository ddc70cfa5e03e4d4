// The list of strings, where each one's anchor, eyelet and slack are set.
import icons { Icon }
import widgets/menus

import ../rules/body { Pull }
import ../rules/rig { Cord, Leverage, Rig, Slack, lift_for }
import ../workshop
import ./gestures { size_letter }

const slacks: List<Slack> = [0, 1, 2]
const pulls: List<Pull> = [1, 2, 3]

pub view Strings() {
  live rig = workshop.act.rig

  <section class="panel" aria-label="Strings">
    <header>
      <h2>"Strings"</h2>
      <span class="aside usage">
        "{@rig.cords.size} tied, of {@rig.eyelets.size} eyelets."
        if not workshop.scene.is_free_play { " Par is {workshop.scene.par}." }
      </span>
    </header>
    if not @rig.cords.is_empty() {
      <div class="cord-row captions" aria-hidden="true">
        <span></span><span>"Eyelet"</span><span>"Slack"</span><span>"Lift"</span>
      </div>
    }
    <ul tabindex="-1">
      for index, cord in @rig.cords key index {
        <Row rig={@rig} index={index} cord={cord}/>
      }
    </ul>
    <p class="aside">
      "To tie one, drag from a glowing button on the performer, over an eyelet, to a ring on a puppet. Or press each in turn."
    </p>
  </section>
}

view Row(rig: Rig, index: Size, cord: Cord) {
  live name = "string {index + 1}, {cord.limb.label}"

  <li
    class="cord-row by-{cord.anchor.movement.name}"
    on.pointerenter={workshop.spotlight(index)}
    on.pointerleave={workshop.spotlight(none)}
    on.focusin={workshop.spotlight(index)}
    on.focusout={workshop.spotlight(none)}
  >
    <div class="ends">
      <strong>{cord.limb.label}</strong>
      <AnchorChoice index={index} cord={cord} name={@name}/>
    </div>
    <EyeletChoice rig={rig} index={index} cord={cord} name={@name}/>
    <div class="segmented" role="group" aria-label="Slack of {@name}">
      for slack in slacks {
        <button
          class="small"
          aria-label="Slack {slack} for {@name}"
          aria-pressed={cord.slack == slack}
          on.click={workshop.set_slack(index, slack)}
        >
          "{slack}"
        </button>
      }
    </div>
    <Response slack={cord.slack} leverage={rig.eyelets[cord.eyelet]}/>
    // The second half of a double click lands on the next string's scissors.
    <button
      class="ghost icon small"
      aria-label="Cut {@name}"
      data-tip="Cut this string"
      on.click={if event.click_count <= 1 { workshop.cut(index) }}
    >
      <Icon name={icons.scissors}/>
    </button>
  </li>
}

view AnchorChoice(index: Size, cord: Cord, name: Str) {
  <menus.Select class="plain anchor" aria-label="Anchor of {name}">
    view label() { "from the {cord.anchor.label}" }
    for anchor in workshop.scene.anchors() {
      <menus.Option selected={anchor == cord.anchor} on.click={workshop.set_anchor(index, anchor)}>
        "{anchor.movement.label}: {anchor.label}"
      </menus.Option>
    }
  </menus.Select>
}

view EyeletChoice(rig: Rig, index: Size, cord: Cord, name: Str) {
  <menus.Select class="small leverage" aria-label="Eyelet of {name}">
    view label() { "×{rig.eyelets[cord.eyelet]}" }
    for eyelet, leverage in rig.eyelets key eyelet {
      <menus.Option selected={eyelet == cord.eyelet} on.click={workshop.reroute(index, eyelet)}>
        "×{leverage}, eyelet {eyelet + 1}"
        if rig.cord_through(eyelet) is some(other) and other != index {
          " (swap with {rig.cords[other].limb.label})"
        }
      </menus.Option>
    }
  </menus.Select>
}

// What the string demands for a small, a medium and a large movement.
view Response(slack: Slack, leverage: Leverage) {
  <dl class="response">
    for pull in pulls {
      lift = lift_for(pull, slack, leverage)
      <div class.idle={lift == 0}><dt>{size_letter(pull)}</dt><dd>"{lift}"</dd></div>
    }
  </dl>
}
