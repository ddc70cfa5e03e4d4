// The link that sends free play's script to a friend.
import browser
import widgets/toasts

import ../rules/free_play
import ../workshop

action copy_link(id: Text) {
  skip if running

  if await Clipboard.write("{window.location.origin}{window.location.pathname}?scene={id}") {
    toasts.show("Copied. The link has your script, but not your strings.", kind: :success)
  } else {
    toasts.show(
      "This browser wouldn't copy it. Open the challenge, and copy its address.",
      kind: :warning,
    )
  }
}

pub view Challenge() {
  <section class="panel" aria-label="Challenge a friend">
    <h2>"Challenge a friend"</h2>
    if free_play.challenge_id(workshop.act) is some(id) {
      <div class="row">
        <button on.click={copy_link(id)}>"Copy the link"</button>
        <a href="?scene={id}">"Open the challenge"</a>
      </div>
    } else {
      <p class="aside">"Make a puppet move, and you'll get a link to send."</p>
    }
  </section>
}
