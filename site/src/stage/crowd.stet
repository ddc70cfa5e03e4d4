// The passers-by, who gather for a show and are seen from behind.
pub type Mood = away | watching | delighted | puzzled

const onlookers = [(36, 806), (128, 822), (214, 846), (748, 844), (834, 818), (926, 802)]

pub view Crowd(mood: Mood) {
  <g class="crowd {mood.name}" fill="#120b1e" stroke="#6b5380" stroke-width="2">
    for number, (x, y) in onlookers key number {
      <g transform="translate({x} {y})">
        <g class="onlooker" style.animation-delay="{number * 70}ms">
          <path d="M -56 110 Q -58 30 -16 26 H 16 Q 58 30 56 110 Z"/>
          <circle r="30"/>
          match number % 3 {
            0 => <path d="M -42 -12 h 14 q 0 -36 28 -36 q 28 0 28 36 h 14 v 6 h -84 Z"/>
            1 => <circle cy="-36" r="14"/>
            else => <path d="M -29 -10 L 4 -66 L 29 -10 Z"/>
          }
          <text y="-72">
            if mood == :puzzled { "?" } else { "♥" }
          </text>
        </g>
      </g>
    }
  </g>
}
