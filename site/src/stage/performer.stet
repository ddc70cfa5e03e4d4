// The performer, and the coat that he holds open.
import ./figure { Figure }
import ./layout
import ./point { at }

const coat = "#24485a"
const coat_shade = "#1a3543"
const skin = "#eab48c"
const brass = "#d9a441"
const flip = "translate({layout.width} 0) scale(-1 1)"

pub view Body(now: Figure) {
  <ellipse cx="480" cy="862" rx="250" ry="13" fill="#0d0816" opacity="0.55"/>
  <Leg pull={now.pull(:kick)}/>
  <g transform={flip}><Leg pull={now.pull(:stomp)}/></g>
  <Arm pull={now.pull(:shrug)}/>
  <g transform={flip}><Arm pull={now.pull(:shrug)}/></g>
  <Coat/>
}

view Leg(pull: F64) {
  live knee = layout.knee(pull)
  live ankle = at(408.0 - 26.0 * pull, 842.0 - 9.0 * pull)
  live line = "M 420 690 L {@knee.xy()} L {@ankle.xy()}"

  <g fill="none" stroke-linejoin="round">
    <path d={@line} stroke="#b9a582" stroke-width="46"/>
    <path d={@line} stroke="#7a3b3b" stroke-width="22"/>
    <path d={@line} stroke="#b9a582" stroke-width="9"/>
  </g>
  <g transform="translate({@ankle.xy()}) rotate({8.0 * pull})">
    <path d="M 25 -12 V 18 H -66 q -14 -24 14 -24 q 20 2 28 -6 Z" fill="#4a2a1c"/>
    <path d="M 26 18 H -67" stroke="#21120c" stroke-width="6" stroke-linecap="round"/>
  </g>
}

view Arm(pull: F64) {
  live hand = at(146.0, 540.0 - 26.0 * pull)
  live line = "M 196 {270.0 - 8.0 * pull} L {layout.elbow(pull).xy()} L {@hand.xy()}"

  <g fill="none" stroke-linejoin="round" stroke-linecap="round">
    <path d={@line} stroke={coat_shade} stroke-width="60"/>
    <path d={@line} stroke={coat} stroke-width="50"/>
  </g>
  <circle cx={@hand.x + 6.0} cy={@hand.y + 14.0} r="25" fill="#f3ead8"/>
}

view Coat() {
  <path
    d="M 400 206 Q 290 208 206 222 Q 160 230 158 280 L 150 706 Q 300 738 440 704 L 480 680 L 520 704 Q 660 738 810 706 L 802 280 Q 800 230 754 222 Q 670 208 560 206 Z"
    fill={coat}
    stroke={coat_shade}
    stroke-width="5"
  />
  <path
    d="M 408 200 L 372 214 L 420 252 L 480 226 L 540 252 L 588 214 L 552 200 Z"
    fill={coat_shade}
  />
  <g fill="none" stroke="#5d8698" stroke-width="2" stroke-dasharray="6 6">
    <path d="M 160 698 Q 300 727 438 695 M 800 698 Q 660 727 522 695"/>
    <rect x="668" y="682" width="50" height="26" fill="#7a3b3b" transform="rotate(-6 693 695)"/>
  </g>
}

pub view Head(now: Figure) {
  live brow = -20.0 - 2.5 * now.pull(:shrug)
  live gaze = now.pull(:stomp) - now.pull(:kick)

  <g transform="translate({layout.head(now).xy()})">
    <g fill={skin}>
      <circle cx="-49" cy="2" r="11"/>
      <circle cx="49" cy="2" r="11"/>
      <ellipse rx="49" ry="52"/>
    </g>
    <path
      d="M -49 -8 q -8 -26 10 -36 q -2 20 -10 36 M 49 -8 q 8 -26 -10 -36 q 2 20 10 36"
      fill="#d8d2cc"
    />
    for side in [-1, 1] {
      <g transform="scale({side} 1)">
        <circle cx="30" cy="14" r="10" fill="#e58a76" opacity="0.6"/>
        <ellipse cx="18" cy="-6" rx="8" ry="9" fill="#fffaf0"/>
        <circle
          cx={18.0 + F64(side) * @gaze}
          cy={-3.0 - 2.0 * now.pull(:tip)}
          r="4.2"
          fill="#2a1c1c"
        />
        <path
          d="M 8 {@brow} q 11 -7 22 1"
          fill="none"
          stroke="#8b8078"
          stroke-width="5"
          stroke-linecap="round"
        />
        <path d="M 0 16 q 18 -4 30 8 q 10 5 16 -8 q 2 22 -20 19 q -18 -2 -26 -9 Z" fill="#efe9e2"/>
      </g>
    }
    <path d="M -11 35 q 11 12 22 0 Z" fill="#7d2f2f"/>
    <ellipse cy="9" rx="10" ry="9" fill="#dd8c70"/>
  </g>
}

pub view Hat(now: Figure) {
  <g class="hat" transform="translate({layout.hat(now).xy()}) rotate({layout.hat_tilt(now)})">
    <path
      d="M -44 0 L -52 -70 Q 0 -82 52 -70 L 44 0 Z"
      fill="#17121f"
      stroke="#4b3d63"
      stroke-width="2"
    />
    <path d="M -44 -4 L -46 -23 Q 0 -17 46 -23 L 44 -4 Z" fill="#a8323e"/>
    <path d="M -34 -16 q -34 -18 -36 -58 q 30 16 36 58" fill={brass}/>
    <path
      d="M -82 -8 Q 0 6 82 -8 Q 70 12 0 12 Q -70 12 -82 -8"
      fill="#17121f"
      stroke="#4b3d63"
      stroke-width="2"
    />
  </g>
}
