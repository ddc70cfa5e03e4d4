import random

import ./act { Beat }
import ./body { Anchor }
import ./free_play { blank }
import ./helpers { rig_of, solution_to }
import ./repertoire { regulars, scenes }
import ./rig { Slack }

// Where strings go in free play, from these eyelets of a scene. All are numbered as on the page.
fn moved(scene: Int, eyelets: [Size]) -> List<Int> {
  cords = eyelets.map(number => Cord { anchor: :hat, eyelet: number - 1, limb: :moon })
  restrung(blank.eyelets, rig_of(scenes[scene - 1].eyelets, cords)).cords.map(it => it.eyelet + 1)
}

test "a string keeps its eyelet, or takes the nearest of its leverage, and the lower on a tie" {
  expect moved(3, [1, 2, 4]) == [1, 2, 4]
  expect moved(7, [2, 6, 9, 1]) == [4, 5, 10, 2]
  expect moved(1, []) == []
}

test "a string that has to move leaves an eyelet to one that can stay, wherever that's listed" {
  expect moved(1, [2]) == [1]
  expect moved(1, [1, 2]) == [1, 3] and moved(1, [2, 1]) == [3, 1]
  expect moved(1, [2, 1, 3]) == [5, 1, 3]
}

test "if two strings would move to one eyelet, the first in the list has it" {
  expect moved(7, [2, 5]) == [4, 8] and moved(7, [5, 2]) == [4, 8]
}

test "an act is refused if free play has too few eyelets of one leverage" {
  expect onto(blank.eyelets, solution_to(6)) fails Shortage { leverage: 3, strings: 3, eyelets: 2 }
  expect onto(blank.eyelets, solution_to(7)) fails Shortage { leverage: 2, strings: 4, eyelets: 3 }
}

// The eyelets that a player would choose by hand: first for the strings that can stay, and then for
// the others, looking further and further to each side.
fn by_hand(source: Rig) -> List<Int?> {
  var rail: List<Leverage?> = blank.eyelets.map(leverage => some(leverage))
  var chosen = List<Int?>.filled(source.cords.size, none)
  for steps in [[0].list(), List.filled_by(18, at => (at / 2 + 1) * [-1, 1][at % 2])] {
    for index, cord in source.cords {
      for step in steps {
        eyelet = cord.eyelet + step
        if chosen[index] is none
            and 0 <= eyelet < 10
            and rail[eyelet] == source.eyelets[cord.eyelet] {
          (chosen[index], rail[eyelet]) = (eyelet, none)
        }
      }
    }
  }

  chosen
}

test "a remix has the eyelets that a player would choose by hand, and strikes the same poses" (
  strings: [(Anchor, Limb, Slack); 10],
  gestures: [Gesture; 8],
  seed: u64,
) {
  var dice = random.new(seed)
  for scene in regulars {
    var order = List.filled_by(scene.eyelets.size, eyelet => eyelet)
    dice.shuffle(edit order)
    cords = List.filled_by(dice.below(order.size + 1), index => {
      (anchor, limb, slack) = strings[index]
      Cord { anchor, eyelet: order[index], limb, slack }
    })

    beats = List.filled_by(1 + dice.below(8), id => Beat { id, gesture: gestures[id] })
    source = Act { rig: rig_of(scene.eyelets, cords), beats }
    expected = by_hand(source.rig)
    remixed = onto(blank.eyelets, source) catch _ {
      expect expected.has(none) and scenes[6..].has(scene)
      continue
    }

    expect remixed.rig.cords.map(cord => some(Int(cord.eyelet))) == expected
    expect blank.allows(remixed)
    expect free_play.written_by(remixed).script()
      == source.gestures().map(it => source.rig.pose(it))
  }
}
