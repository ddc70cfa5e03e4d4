// The street behind the performer, and the painted set inside his coat.
import ./puppets { Part }

const stars = [
  (262, 352), (318, 388), (372, 338), (420, 372), (566, 344), (612, 392), (668, 350), (706, 404),
]

// The sky darkens as the moon rises.
pub view Backdrop(moon: F64) {
  <defs>
    <linearGradient id="dusk" x2="0" y2="1">
      <stop offset="0" stop-color="#4a4a94"/>
      <stop offset="0.5" stop-color="#b0709c"/>
      <stop offset="0.8" stop-color="#f4b07c"/>
    </linearGradient>
  </defs>
  <rect x="200" y="292" width="560" height="350" fill="url(#dusk)"/>
  <g opacity={moon / 3.0}>
    <rect x="200" y="292" width="560" height="350" fill="#141a48" opacity="0.8"/>
    for i, (x, y) in stars key i {
      <path d="M {x} {y} m 0 -6 q 0 6 6 6 q -6 0 -6 6 q 0 -6 -6 -6 q 6 0 6 -6" fill="#fff0b8"/>
    }
  </g>
  <Part limb={:moon} lift={moon}/>
  <path
    d="M 200 560 Q 330 560 420 450 Q 490 376 560 450 Q 640 540 760 520 V 640 H 200 Z"
    fill="#5b4a86"
  />
  <path
    d="M 326 560 v -68 l 9 -24 l 9 24 v 20 h 6 v -6 h 6 v 6 h 6 v -34 l 10 -28 l 10 28 v 82 Z"
    fill="#4a3b73"
  />
  <path d="M 200 566 Q 330 530 470 574 Q 620 606 760 560 V 640 H 200 Z" fill="#403468"/>
  <rect x="200" y="612" width="560" height="32" fill="#a8713f"/>
  <path
    d="M 200 628 H 760 M 300 612 l -10 16 M 450 612 l -2 16 M 600 612 l 7 16 M 370 628 l -6 16 M 530 628 l 3 16 M 690 628 l 11 16"
    stroke="#80512a"
    stroke-width="2"
  />
}

pub view Proscenium(is_closed: Bool) {
  <g class="curtains" class.closed={is_closed}>
    <Curtain/>
    <g transform="translate(960 0) scale(-1 1)"><Curtain/></g>
  </g>
  for scallop in 0..10 {
    <path
      d="M {200 + 56 * scallop} 292 v 6 q 28 26 56 0 v -6 Z"
      fill="#a8283a"
      stroke="#d9a441"
      stroke-width="2"
    />
  }
  <rect
    x="198"
    y="290"
    width="564"
    height="356"
    rx="4"
    fill="none"
    stroke="#d9a441"
    stroke-width="7"
  />
  <rect
    x="194"
    y="254"
    width="572"
    height="32"
    rx="8"
    fill="#5c3a22"
    stroke="#3a2414"
    stroke-width="2"
  />
  for lamp in 0..7 {
    <circle cx={246 + 78 * lamp} cy="642" r="15" fill="#ffe9a8" opacity="0.25"/>
    <path d="M {236 + 78 * lamp} 646 a 10 10 0 0 1 20 0 Z" fill="#ffe9a8"/>
  }
}

view Curtain() {
  <g transform="translate(200 292)">
    <g class="curtain">
      <rect width="281" height="350" fill="#a8283a"/>
      for fold in 0..5 {
        <rect x={34 + 56 * fold} width="22" height="350" fill="#821d30"/>
      }
    </g>
  </g>
}

pub view Street() {
  <defs>
    <radialGradient id="lamplight">
      <stop offset="0" stop-color="#ffcf87" stop-opacity="0.42"/>
      <stop offset="1" stop-color="#ffcf87" stop-opacity="0"/>
    </radialGradient>
  </defs>
  <rect width="960" height="880" fill="#33264d"/>
  <path
    d="M 0 190 l 56 -62 l 56 62 v -40 h 20 v -24 h 16 v 24 h 70 v 120 H 750 V 160 l 44 -84 l 44 84 v 30 h 40 l 40 -44 l 42 44 V 880 H 0 Z"
    fill="#271c3e"
  />
  for i, (x, y) in [
    (46, 196), (164, 172), (786, 160), (908, 200), (22, 590), (84, 660), (862, 610), (916, 680),
  ]
      key i {
    <path d="M {x} {y} m 0 28 v -20 a 8 8 0 0 1 16 0 v 20 Z" fill="#f2b95c" opacity="0.5"/>
  }
  <rect y="806" width="960" height="74" fill="#3a2c4c"/>
  <path
    d="M 0 826 H 960 M 20 850 H 960 M 0 872 H 960"
    stroke="#4a3a5e"
    stroke-width="12"
    stroke-linecap="round"
    stroke-dasharray="30 20"
  />
  <circle cx="480" cy="400" r="520" fill="url(#lamplight)"/>
  <path
    d="M 0 24 Q 190 110 380 10 M 580 10 Q 770 110 960 24"
    fill="none"
    stroke="#171026"
    stroke-width="2"
  />
  for i, (x, y) in [
    (50, 49), (120, 66), (190, 70), (260, 60), (330, 38), (630, 38), (700, 60), (770, 70),
    (840, 66), (910, 49),
  ]
      key i {
    <circle cx={x} cy={y} r="14" fill="#ffd98a" opacity="0.16"/>
    <circle cx={x} cy={y} r="6" fill="#ffd98a"/>
  }
}
