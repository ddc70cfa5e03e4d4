import widgets/toasts
import widgets/tooltips

import ./panels/gestures { Gestures }
import ./panels/notes { Notes }
import ./panels/script { Script }
import ./panels/strings { Strings }
import ./stage/theater { Theater }
import ./stage/tying

view Page() {
  <div class="page dark" on.keydown.escape={tying.let_go()}>
    <header class="masthead"><h1>"The Theater in a Coat"</h1></header>
    <main>
      <div class="column reading"><Script/></div>
      <div class="column middle">
        <Theater/><section class="panel" aria-label="Notes"><Notes/></section>
      </div>
      <div class="column making"><Gestures/><Strings/></div>
    </main>
    <toasts.ToastList/>
    <tooltips.Tooltips/>
  </div>
}
