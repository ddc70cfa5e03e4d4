// Plays the act from curtain to curtain. It only presents the verdicts that the rules have given.
import ./progress
import ./rules/act { Act }
import ./rules/body { Gesture }
import ./rules/scene { Scene }
import ./rules/show { Review }
import ./sound
import ./workshop

pub type Phase = rehearsing | curtain_down | resting | holding

pub var phase = Phase.rehearsing

// How the last show went, until the player has read it.
pub var review: Review? = none

var beats_played: Size = 0

pub live is_on = @phase != :rehearsing

// The performer relaxes between beats, so that a pose that's struck twice is seen twice.
pub live gesture = if @phase is :rehearsing | :holding { workshop.gesture } else { Gesture {} }

// During a show, a line only gets its tick when its beat comes.
pub live credited = show.credits(
  if @is_on {
    workshop.real_verdicts[..min(@beats_played, workshop.real_verdicts.size)]
  } else {
    workshop.real_verdicts[..]
  }
)

action perform() {
  skip if running

  (scene, act) = (workshop.scene, workshop.act)
  (@phase, @beats_played, @review) = (:curtain_down, 0, none)
  workshop.end_practice()
  workshop.rehearse(0)
  Window.scroll_into_view("theater")
  sound.overture()
  await sleep(900ms)
  @phase = :resting
  await sleep(800ms)
  for beat in 0..act.beats.size { await play_beat(beat) }
  @phase = :curtain_down
  await sleep(800ms)
  @phase = :rehearsing
  if not scene.is_free_play { pass_the_hat(scene, act) }
}

fn pass_the_hat(scene: Scene, act: Act) {
  outcome = progress.earn(scene, act)
  sound.clink(outcome.coins())
  @review = outcome
}

fn play_beat(beat: Size) {
  workshop.rehearse(beat)
  (@phase, @beats_played) = (:holding, beat + 1)
  sound.accompany(workshop.feedback)
  await sleep(2200ms)
  @phase = :resting
  await sleep(600ms)
}

pub fn stop() {
  perform.stop()
  (@phase, @review) = (:rehearsing, none)
}

pub fn toggle() {
  if @is_on { stop() } else { perform() }
}

// Goes back to rehearsing, at this beat.
pub fn stop_at(beat: Size) {
  stop()
  workshop.rehearse(beat)
}

// A show is of one act, from start to finish.
task stop_when_the_act_changes {
  restart on workshop.scene, workshop.act

  stop()
}

// The stage shows the workshop's beat, so a show can't go on once the player has turned to another.
task stop_when_the_beat_is_changed {
  run while @is_on and workshop.beat != max(@beats_played - 1, 0)

  stop()
}
