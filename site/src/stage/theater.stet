// Puts the drawing together, from the back to the front.
import ../workshop
import ./figure { Figure }
import ./layout
import ./performer { Performer }
import ./puppets { Ghosts, Puppets }
import ./rigging { Rigging }
import ./scenery { Backdrop, Proscenium, Street }
import ./tying { LooseEnd, Pegs }

var now = Figure {}

live gesture = workshop.gesture
live goal = Figure.holding(workshop.act.rig, @gesture)

task move {
  run while @now != @goal

  var last_frame = await Window.next_frame()
  loop {
    frame = await Window.next_frame()
    if Window.matches_media("(prefers-reduced-motion: reduce)") {
      @now = @goal
    } else {
      @now.advance(workshop.act.rig, @gesture, (frame - last_frame).clamp(0.0, 250.0) / 1000.0)
    }

    last_frame = frame
  }
}

pub view Theater() {
  <div class="theater" id="theater" on.pointermove={tying.follow(event.client_x, event.client_y)}>
    <svg
      viewBox="0 0 {layout.width} {layout.height}"
      role="img"
      aria-label="A street performer with a puppet stage in his coat"
      on.click={tying.let_go()}
    >
      <Street/>
      <Performer now={@now}/>
      <Backdrop moon={@now.lift(:moon)}/>
      <Ghosts wanted={workshop.wanted} struck={workshop.verdict.pose}/>
      <Puppets now={@now}/>
      <Proscenium is_closed={false}/>
      <Rigging now={@now} twitches={workshop.verdict.twitches}/>
      <LooseEnd now={@now}/>
    </svg>
    <Pegs now={@now}/>
    <p class="caption" role="status">
      if tying.is_tying { {tying.prompt} }
    </p>
  </div>
}
