// The sequence of gestures, with a column for each beat and a row for each movement.
import icons { Icon }
import extra/sortable { Sortable }

import ../performance
import ../rules/act { Beat, max_beats }
import ../rules/body { Movement, Pull, full_pull, size_name }
import ../workshop
import ./script { CueCard }

pub view Gestures() {
  live beats = workshop.act.beats

  <section class="panel" aria-label="Gestures">
    <header>
      <h2>"Gestures"</h2>
      // The second half of a double click would remove the next beat too.
      <button
        class="ghost small"
        disabled={@beats.size == 1}
        on.click={if event.click_count <= 1 { workshop.remove_beat() }}
      >
        "Remove beat {workshop.beat + 1}"
      </button>
      <button class="small" disabled={@beats.size == max_beats} on.click={workshop.add_beat()}>
        <Icon name={icons.plus}/>"Add a beat"
      </button>
    </header>
    <div>
      if not workshop.scene.is_free_play { <CueCard/> }
      <div class="score">
        <div class="movements">
          for movement in workshop.scene.movements {
            <div class="by-{movement.name}">{movement.label}<small>{movement.part}</small></div>
          }
        </div>
        <Sortable
          class="beats"
          items={@beats}
          id={beat => beat.id}
          name={beat => "beat {(workshop.act.position_of(beat.id) else 0) + 1}"}
          label="Beats"
          flow={:across}
          by_handle_only
          on.move={workshop.move_beat(value)}
        >
          view row(beat) {
            if workshop.act.position_of(beat.id) is some(position) {
              <Column beat={beat} position={position}/>
            }
          }
        </Sortable>
      </div>
    </div>
    <p class="aside">
      "Press a square to make it small, medium or large: a pull of 1, 2 or 3 notches."
    </p>
  </section>
}

view Column(beat: Beat, position: Size) {
  live verdict = workshop.real_verdicts.get(position)
  live is_twitchy = @verdict is some(verdict) and not verdict.twitches.is_empty()
  live is_clean = @verdict is some(verdict) and verdict.is_clean()

  <div class="beat" class.current={position == workshop.beat}>
    <button
      class="plain beat-number"
      class.clean={@is_clean}
      class.twitchy={@is_twitchy}
      aria-label="Rehearse beat {position + 1}"
      aria-pressed={position == workshop.beat}
      on.click={performance.stop_at(position)}
    >
      "{position + 1}"
      if @is_clean { <Icon name={icons.check}/> }
      if @is_twitchy { <Icon name={icons.zap}/> }
    </button>
    for movement in workshop.scene.movements {
      <Square position={position} movement={movement} pull={beat.gesture.pull(movement)}/>
    }
  </div>
}

view Square(position: Size, movement: Movement, pull: Pull) {
  <button
    class="plain square by-{movement.name} pull-{pull}"
    data-square="{movement.name}-{position + 1}"
    aria-label="Beat {position + 1} {movement.name}: {size_name(pull)}"
    on.click={workshop.set_pull(position, movement, (pull + 1) % (full_pull + 1))}
    on.keydown={
      if event.ctrl or event.meta or event.alt { return }
      typed = event.key.to_int() else return
      workshop.set_pull(position, movement, Pull.of(typed) else return)
    }
  >
    <span>{size_letter(pull)}</span>
  </button>
}

pub table size_letter(pull: Pull) -> Str {
  0    => ""
  1    => "S"
  2    => "M"
  else => "L"
}
