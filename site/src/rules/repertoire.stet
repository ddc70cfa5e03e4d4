// The eight scenes, from the easiest. helpers.tests has a three-coin act for each.
import ./body { Gesture }
import ./cast { Pose }
import ./free_play
import ./rig { Cord }
import ./scene { Line, Scene }

pub const scenes: List<Scene> = [
  good_morning, sleeping_dragons, reluctant_knight, serenade,
  royal_referee, dancing_lesson, midnight_biscuit, stolen_moon,
]

// What's always on the bill.
pub const regulars: List<Scene> = scenes + [free_play.blank]

pub fn find_scene(id: Str) -> Scene? {
  regulars.first_where(it => it.id == id) else free_play.read_challenge(id)
}

fn line(text: Str, pose: Pose) -> Line { Line { text, pose } }

const good_morning = Scene {
  id: "good-morning",
  title: "Good Morning, Majesty",
  brief: "A shrug already nods the queen. Run a second string from the hat to her hand, and write the last two gestures.",
  hint: "Drag from the hat's gold button to the ring on the queen's hand. Then give beat 2 a large tip, and beat 3 a medium shrug with a small tip.",
  movements: [:shrug, :tip],
  eyelets: [1, 1, 1],
  par: 2,
  lines: [
    line("The queen nods to her public.", Pose { queen_head: 1 }),
    line("She waves to the back row.", Pose { queen_hand: 3 }),
    line("She bows, and holds out a hand for tips.", Pose { queen_head: 2, queen_hand: 1 }),
  ],
  first_cords: [Cord { anchor: :left_elbow, eyelet: 0, limb: :queen_head }],
  first_gestures: [Gesture { shrug: 1 }],
}

const sleeping_dragons = Scene {
  id: "sleeping-dragons",
  title: "Let Sleeping Dragons Lie",
  brief: "One shrug pulls both strings, so the dragon wakes too soon. A string does nothing until its slack is taken up.",
  hint: "A large shrug pulls three notches. Give the dragon's string two notches of slack, and only the third will reach it.",
  movements: [:shrug],
  eyelets: [1, 1, 1],
  par: 2,
  lines: [
    line("The queen nods, very quietly.", Pose { queen_head: 1 }),
    line("She bows. The dragon snores on.", Pose { queen_head: 2 }),
    line("She bows too low. Her crown clinks. One eye opens.", Pose {
      queen_head: 3,
      dragon_head: 1,
    }),
  ],
  first_cords: [
    Cord { anchor: :left_elbow, eyelet: 0, limb: :queen_head },
    Cord { anchor: :right_elbow, eyelet: 2, limb: :dragon_head },
  ],
  first_gestures: [Gesture { shrug: 1 }, Gesture { shrug: 2 }, Gesture { shrug: 3 }],
}

const reluctant_knight = Scene {
  id: "reluctant-knight",
  title: "The Reluctant Knight",
  brief: "Three limbs, one knee. An eyelet marked ×2 or ×3 multiplies whatever pull is left after the slack.",
  hint: "The sword sits out a small kick and then jumps by two. The tail sits out a medium kick and then jumps by three.",
  movements: [:kick],
  eyelets: [1, 2, 1, 3],
  par: 3,
  lines: [
    line("Sir Pip tiptoes up to the cave.", Pose { knight_leg: 1 }),
    line("He finds his courage, and then his sword.", Pose { knight_leg: 2, knight_sword: 2 }),
    line("He charges, straight onto a tail.", Pose {
      knight_leg: 3,
      knight_sword: 3,
      dragon_tail: 3,
    }),
    line("Sir Pip tiptoes home.", Pose { knight_leg: 1 }),
  ],
}

const serenade = Scene {
  id: "serenade",
  title: "A Serenade by Moonlight",
  brief: "Four limbs, two movements. Look for limbs that rise and fall together, since those can share a movement.",
  hint: "The dragon only sings when the moon is high, and the queen's head follows her hand, one notch behind.",
  movements: [:shrug, :tip],
  eyelets: [1, 1, 2, 2, 1],
  par: 4,
  lines: [
    line("The moon climbs over the hills.", Pose { moon: 2 }),
    line("The queen reaches out for it.", Pose { moon: 3, queen_hand: 1 }),
    line("The dragon rears up and sings. Badly.", Pose { moon: 3, dragon_head: 2 }),
    line("She conducts, and nods along.", Pose {
      moon: 3,
      dragon_head: 2,
      queen_hand: 2,
      queen_head: 1,
    }),
    line("The moon has heard enough. The queen takes the bow.", Pose {
      queen_hand: 3,
      queen_head: 2,
    }),
  ],
}

const royal_referee = Scene {
  id: "royal-referee",
  title: "The Royal Referee",
  brief: "The queen scolds them both, so her hand needs two strings. When both pull, the one that demands more lift decides.",
  hint: "Give one movement to the sword and the other to the dragon. Then run a string from each to the queen's hand, with a notch of slack.",
  movements: [:shrug, :stomp],
  eyelets: [1, 2, 1, 1, 3],
  par: 4,
  lines: [
    line("Sir Pip draws, when nobody's looking.", Pose { knight_sword: 1 }),
    line("He brandishes. “Put that away.”", Pose { knight_sword: 3, queen_hand: 2 }),
    line("The dragon rears. “And you, sit.”", Pose { dragon_head: 2, queen_hand: 2 }),
    line("Steel! Fire! She waves for order.", Pose {
      knight_sword: 2,
      dragon_head: 3,
      queen_hand: 3,
    }),
    line("They glare. She points them both to bed.", Pose {
      knight_sword: 2,
      dragon_head: 2,
      queen_hand: 2,
    }),
  ],
}

const dancing_lesson = Scene {
  id: "dancing-lesson",
  title: "The Dancing Lesson",
  brief: "Six limbs, three movements, and a limb's best partner may be on another puppet.",
  hint: "Pair the queen's hand with the wing, her head with the knight's leg, and the tail with the sword.",
  movements: [:shrug, :kick, :stomp],
  eyelets: [1, 2, 1, 3, 1, 2, 1],
  par: 6,
  lines: [
    line("She points to the spot. He tiptoes to it.", Pose { queen_hand: 2, knight_leg: 1 }),
    line("He marches, she nods, and something flicks.", Pose {
      knight_leg: 2,
      queen_head: 1,
      dragon_tail: 1,
    }),
    line("A tail! He panics. She waves him down.", Pose {
      queen_hand: 3,
      dragon_tail: 2,
      knight_sword: 3,
    }),
    line("She waves the shy new pupil in.", Pose { queen_hand: 3, dragon_wing: 2, dragon_tail: 1 }),
    line("“Like this.” A high kick, and a bow.", Pose {
      queen_hand: 2,
      knight_leg: 3,
      queen_head: 2,
    }),
    line("Everybody dances!", Pose {
      queen_hand: 3,
      queen_head: 1,
      knight_leg: 2,
      knight_sword: 3,
      dragon_wing: 2,
      dragon_tail: 3,
    }),
  ],
}

const midnight_biscuit = Scene {
  id: "midnight-biscuit",
  title: "The Midnight Biscuit",
  brief: "All four movements at last. One of these limbs answers to two of them.",
  hint: "Make four groups: the queen's two limbs, the moon, the leg with the tail, and the sword. Then tie the dragon's head both to the moon's movement and to the sword's.",
  movements: [:shrug, :tip, :kick, :stomp],
  eyelets: [2, 3, 1, 1, 3, 1, 2, 3, 1],
  par: 8,
  lines: [
    line("Midnight. The queen is nodding off.", Pose { moon: 3, queen_head: 2 }),
    line("She sleeps. Sir Pip tiptoes to the tin.", Pose { moon: 3, queen_head: 3, knight_leg: 1 }),
    line("He prises the lid. An eye opens.", Pose {
      moon: 3,
      queen_head: 3,
      knight_sword: 1,
      dragon_head: 1,
    }),
    line("Biscuits? The dragon begs. Sir Pip leaps.", Pose {
      moon: 3,
      dragon_head: 2,
      dragon_tail: 2,
      knight_leg: 3,
    }),
    line("The moon hides its face from the battle.", Pose {
      knight_sword: 3,
      knight_leg: 2,
      dragon_head: 3,
    }),
    line("Still asleep, the queen takes the last one.", Pose {
      queen_head: 3,
      queen_hand: 3,
      knight_sword: 2,
    }),
  ],
}

const stolen_moon = Scene {
  id: "stolen-moon",
  title: "The Dragon Who Stole the Moon",
  brief: "The grand finale: the whole company, on one man.",
  hint: "The wing goes with the moon, the sword with the queen's hand, and her head with the leg. The tail answers to two large movements.",
  movements: [:shrug, :tip, :kick, :stomp],
  eyelets: [1, 3, 1, 2, 1, 2, 1, 2, 2, 1],
  par: 9,
  lines: [
    line("The moon peeps out. The queen greets it.", Pose { moon: 1, queen_hand: 1 }),
    line("Someone else has seen it too.", Pose { moon: 2, dragon_wing: 2, dragon_head: 1 }),
    line("With a roar, the dragon carries it off!", Pose {
      moon: 3,
      dragon_wing: 3,
      dragon_head: 3,
      dragon_tail: 2,
    }),
    line("“After it!” Sir Pip draws, and marches.", Pose {
      queen_hand: 2,
      knight_sword: 1,
      knight_leg: 2,
    }),
    line("They meet in the dark. She cheers.", Pose {
      queen_hand: 3,
      knight_sword: 2,
      knight_leg: 3,
      dragon_head: 2,
    }),
    line("He trips on the tail. She weeps with laughter.", Pose {
      knight_leg: 3,
      dragon_tail: 2,
      queen_head: 3,
    }),
    line("It only wanted a night-light. Curtain call!", Pose {
      queen_head: 3,
      queen_hand: 3,
      knight_sword: 2,
      knight_leg: 3,
      dragon_head: 1,
      dragon_wing: 3,
      dragon_tail: 2,
      moon: 3,
    }),
  ],
}
