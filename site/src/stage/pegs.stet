// The pegs' buttons, which lie over the drawing.
import ../workshop
import ./figure { Figure }
import ./layout
import ./pegboard { Peg, Pegboard }
import ./pointing
import ./tying

live pegs: List<Peg> = workshop.scene.anchors().map(anchor => Peg.anchor(anchor))
  + workshop.act.rig.free_eyelets().map(eyelet => Peg.eyelet(eyelet))
  + workshop.scene.limbs().map(limb => Peg.limb(limb))

fn label(peg: Peg) -> Text {
  match peg {
    :anchor(anchor) => "Tie to the {anchor.label}"
    :eyelet(eyelet) => "Thread eyelet {eyelet + 1} (×{workshop.act.rig.eyelets[eyelet]})"
    :limb(limb) => "Tie to the {limb.label.lower_ascii()}"
  }
}

pub view Pegs(now: Figure) {
  live board = Pegboard { pegs: @pegs, rig: workshop.act.rig, now }

  // This one is drawn over its neighbors, so that it's the one to light up and give its name.
  var nearest: Peg? = none

  // The buttons go away for a show, and any click that they were owed goes with them.
  task start_afresh { pointing.expect_no_click() }

  for peg in @pegs key label(peg) {
    place = @board.middle(peg)
    color = if peg is :anchor(anchor) { anchor.movement.name } else { "none" }
    <button
      class="plain peg by-{color}"
      class.anchor={peg is :anchor(_)}
      class.eyelet={peg is :eyelet(_)}
      class.nearest={@nearest == peg}
      class.inviting={tying.draft.ends_at(peg)}
      style.left="{100.0 * place.x / layout.width}%"
      style.top="{100.0 * place.y / layout.height}%"
      aria-label={label(peg)}
      aria-pressed={tying.draft.has(peg)}
      data-tip={if tying.is_tying { none } else { some(label(peg)) }}
      on.pointerdown={tying.pick_up(event, @board)}
      on.pointermove={
        if pointing.is_down {
          pointing.move_stroke(event, @board)
        } else {
          @nearest = pointing.aimed_at(event, @board)
        }
      }
      on.pointerup={tying.put_down(event, @board)}
      on.lostpointercapture={if pointing.is_making_the_stroke(event) { tying.let_go() }}
      on.click={
        if pointing.is_a_press(event) { tying.press(peg) }
        pointing.expect_no_click()
      }
    ></button>
  }
}
