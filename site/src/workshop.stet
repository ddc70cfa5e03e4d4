// The scene that the player is working on, the act so far, and the beat that's being rehearsed.
import extra/sortable
import extra/undo { History }
import widgets/toasts

import ./playbill
import ./progress
import ./rules/act { Act }
import ./rules/body { Anchor, Gesture, Movement, Pull }
import ./rules/free_play
import ./rules/practice
import ./rules/remix
import ./rules/rig { Cord, Slack }
import ./rules/scene { Scene }
import ./rules/show

pub live act = progress.act_for(playbill.current)

pub live scene = if playbill.current.is_free_play {
  free_play.written_by(@act)
} else {
  playbill.current
}

// The steps that this tab has taken in one scene, and the act that they led to.
data Trail { steps: History<Act>, end: Act }

// These go by the scene's id.
var trails = Map<Text, Trail>()

// If the act isn't as this tab left it, Undo would erase what was done in another.
fn history_of(id: Str, seen: Act) -> History<Act> {
  if @trails.get(id) is some(trail) and trail.end == seen { return trail.steps }
  History<Act>.new()
}

live history = history_of(@scene.id, @act)

var chosen_beat = 0
var chosen_line: Size? = none

// The position in the rig of the string whose row or trace has the pointer or the focus.
pub var spotlit: Size? = none

// The position of the beat that the performer holds while the player works.
pub live beat: Size = min(@chosen_beat, @act.beats.size - 1)
pub live gesture = @act.beats[@beat].gesture

// The position of the line that's being practiced. A shorter scene may open before it's forgotten.
pub live practiced: Size? = if @chosen_line is some(line) and line < @scene.lines.size {
  line
} else {
  none
}

// The real show's verdict on each beat, which practice never changes.
pub live real_verdicts = show.run(@act.rig, @act.gestures(), @scene.script())

// What the notes, the stage and the colored heights make of the present beat. That's the practice's
// verdict while there is one, and otherwise the real show's.
pub live feedback = if @practiced is some(line) {
  practice.compare(@act.rig, @gesture, @scene.script(), line)
} else {
  @real_verdicts[@beat]
}

// Edits the open scene's act, as one step that Undo can take back.
fn change(make_change: fn(edit Act)) {
  _ = take_step_in(@scene, (edit steps, edit changed) => steps.change(edit changed, make_change))
}

pub live can_undo = @history.can_undo()
pub live can_redo = @history.can_redo()

pub fn step_back() {
  _ = take_step_in(@scene, (edit steps, edit changed) => steps.undo(edit changed))
}

pub fn step_forward() {
  _ = take_step_in(@scene, (edit steps, edit changed) => steps.redo(edit changed))
}

// Every change that this tab makes to an act is saved here, whether it's an edit, an Undo, a Redo
// or a remix. `staged` needn't be the open scene. Returns whether its act was changed.
fn take_step_in(staged: Scene, take_step: fn(edit History<Act>, edit Act)) -> Bool {
  seen = progress.act_for(staged)
  var steps = history_of(staged.id, seen), changed = copy seen
  take_step(edit steps, edit changed)
  if changed == seen { return false }
  if not progress.save_act(staged, seen, changed) {
    toasts.show("This scene had been changed in another tab. Here it is as it stands.")
    return false
  }

  @trails[staged.id] = Trail { steps, end: changed }
  true
}

pub fn remix_in_free_play() {
  remixed = remix.onto(free_play.blank.eyelets, @act) catch shortage {
    toasts.show(shortage.explanation(), kind: :warning, duration: 10s)
    return
  }

  is_changed = take_step_in(free_play.blank, (edit steps, edit changed) => {
    if not changed.looks_like(remixed) { steps.change(edit changed, it => it = remixed) }
  })

  if is_changed {
    toasts.show("Remixed. Undo brings back what free play had.", kind: :success)
  }

  playbill.open(free_play.blank)
}

pub fn start_over() {
  change(it => it = @scene.first_act())
  rehearse(0)
}

task arrive_at_a_scene {
  restart on @scene.id

  rehearse(0)
  end_practice()
}

// The spotlight goes by position, and a row that's removed isn't told that it has lost the focus.
task forget_the_spotlight {
  restart on @scene.id, @act.rig.cords.size

  spotlight(none)
}

pub fn rehearse(position: Size) { @chosen_beat = position }

pub fn start_practice(line: Size) {
  @chosen_line = line
  rehearse(practice.beat_for(line, @real_verdicts))
}

pub fn end_practice() { @chosen_line = none }

pub fn set_pull(position: Size, movement: Movement, pull: Pull) {
  change(it => it.beats[position].gesture.set(movement, pull))
  rehearse(position)
}

pub fn set_gesture(written: Gesture) {
  position = @beat
  change(it => it.beats[position].gesture = written)
}

pub fn add_beat() {
  change(it => it.add_beat())
  rehearse(@act.beats.size - 1)
}

pub fn remove_beat() {
  position = @beat
  change(it => it.remove_beat(position))
}

pub fn move_beat(move: sortable.Move<Int>) {
  change(it => move.apply(edit it.beats, each_beat => each_beat.id))
  rehearse(@act.position_of(move.id) else return)
}

pub fn spotlight(cord: Size?) { @spotlit = cord }

pub fn tie(cord: Cord) {
  change(it => if not it.rig.tie(cord) { panic("only free eyelets are offered") })
}

pub fn set_slack(cord: Size, slack: Slack) { change(it => it.rig.set_slack(cord, slack)) }
pub fn set_anchor(cord: Size, anchor: Anchor) { change(it => it.rig.set_anchor(cord, anchor)) }
pub fn reroute(cord: Size, eyelet: Size) { change(it => it.rig.reroute(cord, eyelet)) }
pub fn cut(cord: Size) { change(it => it.rig.cut(cord)) }
