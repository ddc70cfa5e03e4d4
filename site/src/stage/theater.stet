// Puts the drawing together, from the back to the front.
import ../performance
import ../workshop
import ./caption { Caption }
import ./crowd { Crowd, Mood }
import ./figure { Figure }
import ./layout
import ./pegs { Pegs }
import ./performer { Body, Hat, Head }
import ./pointing
import ./puppets { Ghosts, Puppets }
import ./rigging { EyeletNumbers, LooseEnd, Rigging }
import ./scenery { Backdrop, Proscenium, Street }
import ./tying

var now = Figure.at_rest()

live goal = Figure.holding(workshop.act.rig, performance.gesture)

live twitches = if performance.phase is :rehearsing | :holding {
  workshop.feedback.twitches
} else {
  []
}

live mood: Mood = match performance.phase {
  :rehearsing => :away
  :holding if workshop.feedback.is_clean() => :delighted
  :holding => :puzzled
  else => :watching
}

task move {
  run while @now != @goal

  var last_frame = await Window.next_frame()
  loop {
    frame = await Window.next_frame()
    if Window.matches_media("(prefers-reduced-motion: reduce)") {
      @now = @goal
    } else {
      @now.advance(
        workshop.act.rig,
        performance.gesture,
        (frame - last_frame).clamp(0.0, 250.0) / 1000.0,
      )
    }

    last_frame = frame
  }
}

pub view Theater() {
  <div class="theater" id="theater" on.pointermove={if tying.is_tying { pointing.follow(event) }}>
    <svg
      viewBox="0 0 {layout.width} {layout.height}"
      role="img"
      aria-label="A street performer with a puppet stage in his coat"
      on.pointerdown={tying.let_go()}
    >
      <Street/>
      <Body now={@now}/>
      <Backdrop moon={@now.lift(:moon)}/>
      if not performance.is_on {
        <Ghosts wanted={workshop.feedback.wanted} struck={workshop.feedback.pose}/>
      }
      <Puppets now={@now}/>
      <Proscenium is_closed={performance.phase == :curtain_down}/>
      <Rigging now={@now} twitches={@twitches}/>
      <Head now={@now}/>
      <Hat now={@now}/>
      <EyeletNumbers/>
      <Crowd mood={@mood}/>
      <LooseEnd now={@now}/>
    </svg>
    if not performance.is_on { <Pegs now={@now}/> }
    <Caption/>
  </div>
}
