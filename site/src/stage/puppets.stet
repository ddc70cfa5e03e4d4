// The puppets. Each limb is drawn by itself, so that it can also be drawn as a ghost.
import ../rules/cast { Limb, Pose }
import ./figure { Figure }
import ./layout

const skin = "#f6cfa9"
const gold = "#f0bd4a"
const steel = "#cdd6e0"
const dark_steel = "#8794a6"
const green = "#5fb36a"
const dark_green = "#3b8552"
const ink = "#2b1d2e"

pub view Puppets(now: Figure) {
  <g class="puppets" stroke={ink} stroke-width="1.5" stroke-linejoin="round" stroke-linecap="round">
    <QueenBody/>
    <KnightBody/>
    for limb in [Limb.dragon_wing, Limb.dragon_tail] { <Part limb={limb} lift={now.lift(limb)}/> }
    <DragonBody head_lift={now.lift(:dragon_head)}/>
    for limb in [
      Limb.dragon_head,
      Limb.knight_leg,
      Limb.knight_sword,
      Limb.queen_head,
      Limb.queen_hand,
    ] {
      <Part limb={limb} lift={now.lift(limb)}/>
    }
  </g>
}

// Shows faintly where the script wants each limb that isn't there.
pub view Ghosts(wanted: Pose, struck: Pose) {
  for limb in wanted.raised() {
    if wanted.lift(limb) == struck.lift(limb) { continue }
    <g class="ghost-limb" stroke={ink}><Part limb={limb} lift={F64(wanted.lift(limb))}/></g>
  }
}

pub view Part(limb: Limb, lift: F64) {
  <g
    data-limb={limb.name}
    transform="translate({layout.joint(limb, lift).xy()}) rotate({layout.turn(limb, lift).to_fixed(1)})"
  >
    match limb {
      :queen_head => <QueenHead lift={lift}/>
      :queen_hand => <QueenArm/>
      :knight_sword => <SwordArm/>
      :knight_leg => <KnightLeg/>
      :dragon_head => <DragonHead lift={lift}/>
      :dragon_wing => <Wing/>
      :dragon_tail => <Tail/>
      :moon => <Moon/>
    }
  </g>
}

view QueenBody() {
  <g transform="translate(278 624)">
    <path d="M -14 -138 Q -52 -80 -62 0 H -20 Z" fill="#7d2545"/>
    <path d="M -14 -96 Q -48 -60 -48 0 H 50 Q 48 -60 14 -96 Z" fill="#c9457a"/>
    <path d="M 4 -96 Q -6 -50 -4 0 H 34 Q 30 -56 4 -96" fill="#fbe6c8"/>
    <path d="M -50 0 v -11 H 52 V 0 Z" fill="#fffaf0"/>
    <path d="M -36 -6 h 2 m 16 0 h 2 m 16 0 h 2 m 16 0 h 2 m 16 0 h 2" stroke-width="3"/>
    <path d="M -16 -136 H 16 L 13 -94 H -13 Z" fill="#c9457a"/>
    <rect x="-15" y="-100" width="30" height="7" rx="3" fill={gold}/>
    <ellipse cy="-138" rx="22" ry="7" fill="#fffaf0"/>
  </g>
}

view QueenHead(lift: F64) {
  <circle cx="-24" cy="-18" r="11" fill="#b5542b"/>
  <path d="M 22 -30 l 10 9 l -9 3" fill={skin}/>
  <circle cx="1" cy="-25" r="23" fill={skin}/>
  <path d="M 18 -42 Q -2 -42 -8 -22 Q -10 -10 -16 -9 Q -32 -34 -8 -47 Z" fill="#b5542b"/>
  <path d="M -15 -43 l -5 -25 l 12 11 l 9 -16 l 9 16 l 12 -11 l -5 25 Z" fill={gold}/>
  <circle cx="1" cy="-50" r="3" fill="#c9457a"/>
  <circle cx="7" cy="-17" r="5" fill="#ee8f8f" stroke="none"/>
  <path d="M 14 -12 q 4 2 7 -1" fill="none"/>
  if lift < 1.5 {
    <circle cx="13" cy="-29" r="2" fill={ink}/>
  } else {
    <path d="M 8 -29 q 4 4 9 0" fill="none"/>
  }
}

view QueenArm() {
  <path d="M -5 4 L -8 52 H 8 L 5 4 Z" fill="#e56f9d"/>
  <circle r="10" fill="#e56f9d"/>
  <ellipse cy="59" rx="7" ry="10" fill="#fffaf0"/>
  <circle r="2.5" fill={gold}/>
}

view KnightBody() {
  <g transform="translate(414 624)">
    <path d="M -16 -68 h 13 v 58 l 14 10 h -27 Z" fill={dark_steel}/>
    <path d="M -20 -122 h -20 v 28 q 2 18 20 24 Z" fill={gold}/>
    <path d="M -20 -130 H 20 L 18 -88 L 25 -62 H -25 L -18 -88 Z" fill="#3f72c4"/>
    <rect x="-19" y="-92" width="38" height="7" fill="#6b4226"/>
    <path d="M 0 -174 Q -4 -204 -40 -188 Q -24 -186 -34 -166 Q -14 -180 0 -174" fill="#e2514a"/>
    <path d="M -21 -130 V -156 a 21 21 0 0 1 42 0 l 8 10 l -8 6 V -130 Z" fill={steel}/>
    <rect x="-2" y="-162" width="24" height="11" rx="3" fill={ink}/>
    <path d="M 7 -156.5 h 0.1 m 8 0 h 0.1" stroke="#fffaf0" stroke-width="5"/>
    <path d="M 8 -144 v 7 m 6 -7 v 7" stroke={dark_steel}/>
  </g>
}

view KnightLeg() {
  <path d="M -7 0 h 14 v 57 l 17 11 h -31 Z" fill={steel}/>
  <circle cy="30" r="7" fill={dark_steel}/>
  <circle r="2.5" fill={gold}/>
}

view SwordArm() {
  <path d="M -4 48 V 100 L 0 112 L 4 100 V 48 Z" fill="#f4f8fc"/>
  <rect x="-6" width="12" height="40" rx="5" fill={steel}/>
  <circle cy="40" r="8" fill={dark_steel}/>
  <rect x="-14" y="47" width="28" height="5" rx="2" fill={gold}/>
  <circle r="11" fill={steel}/>
  <circle r="2.5" fill={gold}/>
}

view DragonBody(head_lift: F64) {
  live neck =
    "M 626 584 Q 606 {584.0 - 8.0 * head_lift} {layout.joint(:dragon_head, head_lift).xy()}"

  <path d={@neck} fill="none" stroke-width="33"/>
  <path
    d="M 616 552 l 4 -18 l 12 11 l 10 -16 l 9 15 l 15 -11 l 3 19 l 17 -4 l -3 19 Z"
    fill="#f08a3c"
  />
  <ellipse cx="644" cy="584" rx="50" ry="40" fill={green}/>
  <path d={@neck} fill="none" stroke={green} stroke-width="30"/>
  <path d="M 600 602 Q 640 636 686 606 Q 644 608 600 602" fill="#f5e2a0" stroke="none"/>
  <path
    d="M 636 566 q 5 6 10 0 q 5 6 10 0 m -15 9 q 5 6 10 0 q 5 6 10 0"
    fill="none"
    stroke={dark_green}
  />
  <path
    d="M 598 624 q 0 -14 16 -14 q 12 -8 14 14 Z M 648 624 q 0 -12 12 -13 q 22 -26 24 13 Z"
    fill={dark_green}
  />
}

view DragonHead(lift: F64) {
  live roar = (lift - 2.0).clamp(0.0, 1.0)

  <g transform="translate(-36 12) scale({@roar})" stroke="none">
    <path d="M 0 0 Q -36 -30 -88 -16 l 20 10 l -34 12 l 34 6 l -16 16 Q -34 28 0 0" fill="#f2622e"/>
    <path d="M 0 0 Q -26 -14 -58 -6 l 10 7 l -14 10 Q -24 16 0 0" fill="#ffd45c"/>
  </g>
  <path d="M 6 -18 l 22 -18 l -8 26 Z M -6 -20 l 8 -20 l 6 20 Z" fill="#f5e2a0"/>
  <path
    d="M 8 8 H -46 q -2 14 16 16 H 0 Z"
    fill="#f5e2a0"
    transform="rotate({-24.0 * @roar} 4 12)"
  />
  <path d="M -42 11 l 4 8 l 4 -8 m 6 0 l 4 8 l 4 -8" fill="#fffaf0"/>
  <path
    d="M 22 2 Q 22 -24 -4 -23 Q -18 -22 -24 -12 Q -54 -18 -54 2 Q -54 12 -44 12 H -6 Q 18 26 22 2"
    fill={green}
  />
  <circle cx="-44" cy="-4" r="1.8" fill={ink}/>
  if lift > 0.3 {
    <circle cx="-8" cy="-8" r="7.5" fill="#fff3b0"/>
    <ellipse cx="-10" cy="-8" rx="1.8" ry="4.5" fill={ink}/>
  } else {
    <path d="M -16 -8 q 7 7 14 0" fill="none" stroke-width="2"/>
    <path
      class="snore"
      d="M -42 -38 h 8 l -8 9 h 8 m -2 -28 h 11 l -11 12 h 11"
      fill="none"
      stroke="#fffaf0"
      stroke-width="2"
    />
  }
}

view Wing() {
  <path d="M -6 4 L 52 -42 L 92 -4 Q 72 -10 68 10 Q 52 -2 42 18 Q 24 4 6 22 Z" fill="#f08a3c"/>
  <path
    d="M -4 2 L 52 -42 L 92 -4 M 52 -42 L 68 10 M 52 -42 L 42 18"
    fill="none"
    stroke={dark_green}
    stroke-width="4"
  />
}

view Tail() {
  <path d="M -8 -16 Q 24 12 54 -2 L 56 7 Q 24 30 -8 14 Z" fill={green}/>
  <path d="M 48 -12 L 72 -8 L 58 16 Z" fill="#f08a3c"/>
}

view Moon() {
  <circle r="44" fill="#fff3c4" opacity="0.14" stroke="none"/>
  <circle r="31" fill="#fff0b8"/>
  <path
    d="M -17 -5 q 5 5 10 0 M 7 -5 q 5 5 10 0 M -8 10 q 8 7 16 0"
    fill="none"
    stroke="#b08a3c"
    stroke-width="2"
    stroke-linecap="round"
  />
  <circle cx="-18" cy="7" r="5" fill="#f7c59a" stroke="none"/>
  <circle cx="18" cy="7" r="5" fill="#f7c59a" stroke="none"/>
}
