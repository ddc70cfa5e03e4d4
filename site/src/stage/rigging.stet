// The strings, and the eyelets and guides that they run through.
import ../rules/show { Twitch }
import ../workshop
import ./figure { Figure }
import ./layout
import ./pointing
import ./route
import ./tying

pub view Rigging(now: Figure, twitches: List<Twitch>) {
  live rig = workshop.act.rig

  for index, cord in @rig.cords key index {
    line = route.path(@rig, cord, now)
    ring = layout.ring_point(cord.limb, now.lift(cord.limb))
    <g
      class="cord by-{cord.anchor.movement.name}"
      class.spotlit={workshop.spotlit == index}
      data-cord={cord.limb.name}
    >
      <path class="shadow" d={line}/>
      <path class="thread" d={line}/>
      <circle r="4.5" transform="translate({ring.xy()})"/>
      <circle r="7" transform="translate({layout.anchor_point(cord.anchor, now).xy()})"/>
    </g>
  }
  for twitch in twitches key twitch.limb { <Trace twitch={twitch} now={now}/> }
  for anchor in workshop.scene.anchors() {
    <circle class="guide" r="6" transform="translate({route.guides(anchor)[0].xy()})"/>
  }
  for eyelet, leverage in @rig.eyelets key eyelet {
    <g
      class="eyelet leverage-{leverage}"
      transform="translate({layout.eyelet_point(eyelet, @rig.eyelets.size).xy()})"
    >
      <circle r={15 + 2 * leverage}/>
      <text y="6">"×{leverage}"</text>
    </g>
  }
}

// The numbers that the traces give. Below the rail, one would hide the moon's ring.
pub view EyeletNumbers() {
  live count = workshop.act.rig.eyelets.size

  for eyelet in 0..@count {
    width = if eyelet < 9 { 28.0 } else { 44.0 }
    <g class="eyelet-number" transform="translate({layout.eyelet_point(eyelet, @count).xy()})">
      <rect x={-width / 2.0} y="-53" width={width} height="32" rx="4"/>
      <text y="-26">"{eyelet + 1}"</text>
    </g>
  }
}

// This goes over all the strings, since innocent ones may share the culprit's lane.
view Trace(twitch: Twitch, now: Figure) {
  live ring = layout.ring_point(twitch.limb, now.lift(twitch.limb))

  for index in twitch.culprits {
    cord = workshop.act.rig.cords.get(index) else continue
    line = route.path(workshop.act.rig, cord, now)
    <path class="blame-shadow" d={line}/>
    <path class="blame" d={line}/>
  }
  <circle class="alarm" r="26" transform="translate({@ring.xy()})"/>
}

// The string that's in hand, from whatever it's tied to as far as the pointer.
pub view LooseEnd(now: Figure) {
  live rig = workshop.act.rig
  live eyelet = tying.draft.eyelet.map(eyelet => layout.eyelet_point(eyelet, @rig.eyelets.size))
  live tail = if pointing.place is some(place) { "L {place.xy()}" } else { "" }

  if tying.draft.anchor is some(anchor) {
    start = if @eyelet is some(place) {
      route.path_to_eyelet(anchor, place, 0.0, now)
    } else {
      "M {layout.anchor_point(anchor, now).xy()}"
    }
    <path class="loose-end by-{anchor.movement.name}" d="{start} {@tail}"/>
  } else if tying.draft.limb is some(limb) {
    through = if @eyelet is some(place) { "L {place.xy()}" } else { "" }
    <path class="loose-end" d="M {layout.ring_point(limb, now.lift(limb)).xy()} {through} {@tail}"/>
  }
}
