import icons { Icon }
import widgets/tabs
import widgets/toasts
import widgets/tooltips

import ./commands
import ./panels/challenge { Challenge }
import ./panels/gestures { Gestures }
import ./panels/notes { Notes }
import ./panels/review { ReviewDialog }
import ./panels/script { Script }
import ./panels/strings { Strings }
import ./panels/toolbar { Toolbar }
import ./performance
import ./playbill { Playbill }
import ./progress
import ./rules/career { Progress }
import ./sound
import ./stage/layout
import ./stage/theater { Theater }
import ./steady { SteadyControls, SteadyPage }
import ./workshop

// Whichever handler, action or task is running, coins are only earned once each beat of the act has
// been played to its end, and never in free play.
claim before progress.earn(scene, act) {
  not scene.is_free_play
    and every beat in 0..act.beats.size { performance.play_beat(beat) returned _ }
}

// There's no other way to earn them, or to save.
claim never uses Progress.earn except [progress.earn]
claim never uses Storage.set except [progress.earn, progress.save_act, sound.toggle]

view Page() {
  <SteadyPage
    class="page dark"
    style.--stage-aspect={layout.width / layout.height}
    on.keydown={commands.hear(event)}
  >
    <header class="masthead">
      <h1>"The Theater in a Coat"</h1>
      <Playbill/>
      <Toolbar/>
    </header>
    <main>
      <tabs.Panel id="scenes" class="workbench">
        <div class="column reading" class.writes-itself={workshop.scene.is_free_play}>
          <Script key={workshop.scene.id}/>
          if workshop.scene.is_free_play { <Challenge/> } else { <RemixButton/> }
        </div>
        <div class="column middle">
          <Theater/>
          <section class="panel notes-panel" aria-label="Notes"><Notes/><PerformButton/></section>
        </div>
        <SteadyControls class="column making"><Gestures/><Strings/></SteadyControls>
      </tabs.Panel>
    </main>
    if performance.review is some(review) { <ReviewDialog review={review}/> }
    <toasts.ToastList/>
    <tooltips.Tooltips popup_class="click-through"/>
  </SteadyPage>
}

view RemixButton() {
  <button on.click={workshop.remix_in_free_play()}>
    <Icon name={icons.shuffle}/>"Remix in free play"
  </button>
}

view PerformButton() {
  <button class="primary" on.click={performance.toggle()}>
    if performance.is_on {
      <Icon name={icons.square}/>"Stop"
    } else {
      <Icon name={icons.play}/>"Perform"
    }
  </button>
}
