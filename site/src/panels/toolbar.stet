import icons { Icon }

import ../sound
import ../workshop
import ./help { Help }

pub view Toolbar() {
  var shows_help = false

  <div class="row" style.gap="0" style.flex-wrap="nowrap">
    <Tool label="Undo" disabled={not workshop.can_undo} on.click={workshop.step_back()}>
      <Icon name={icons.undo_2}/>
    </Tool>
    <Tool label="Redo" disabled={not workshop.can_redo} on.click={workshop.step_forward()}>
      <Icon name={icons.redo_2}/>
    </Tool>
    <Tool label="Start this scene over" on.click={workshop.start_over()}>
      <Icon name={icons.eraser}/>
    </Tool>
    <Tool label="Music" aria-pressed={sound.is_on} on.click={sound.toggle()}>
      <Icon name={if sound.is_on { icons.volume_2 } else { icons.volume_x }}/>
    </Tool>
    <Tool label="How to play" on.click={@shows_help = true}>
      <Icon name={icons.circle_question_mark}/>
    </Tool>
  </div>
  if @shows_help { <Help on.close={@shows_help = false}/> }
}

view Tool(label: Str, children: view(), ...button) {
  <button class="ghost icon" aria-label={label} data-tip={label} ...>children()</button>
}
