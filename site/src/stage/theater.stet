// Puts the drawing together, from the back to the front.
import ./figure { Figure }
import ./layout
import ./performer { Performer }
import ./puppets { Puppets }
import ./scenery { Backdrop, Proscenium, Street }

pub view Theater(now: Figure) {
  <div class="theater" id="theater">
    <svg
      viewBox="0 0 {layout.width} {layout.height}"
      role="img"
      aria-label="A street performer with a puppet stage in his coat"
    >
      <Street/>
      <Performer now={now}/>
      <Backdrop moon={now.lift(:moon)}/>
      <Puppets now={now}/>
      <Proscenium is_closed={false}/>
    </svg>
  </div>
}
