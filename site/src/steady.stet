// Keeps a square, or "Add a beat", under the finger that pressed it. This file keeps a page that
// gets shorter from scrolling back, and steady.css has everything else that it takes.
import browser

import ./workshop

// How far the page was scrolled at the last press. The browser would scroll a shorter page back, so
// the page keeps enough length for this.
var held_scroll = 0.0

task release_the_scroll {
  restart on workshop.scene.id

  loop {
    @held_scroll = 0.0
    await Window.wait_for(["resize"])
  }
}

// This goes around the whole page.
pub view SteadyPage(children: view(), ...div) {
  <div class="steady" style.min-height="calc(100dvh + {@held_scroll}px)" ...>children()</div>
}

// This goes around the controls that have to stay still when they're pressed.
pub view SteadyControls(children: view(), ...div) {
  <div on.pointerdown={@held_scroll = max(window.scroll_y, 0.0)} ...>children()</div>
}
