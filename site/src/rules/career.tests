import ./helpers { solution_to }
import ./repertoire { scenes }

// Each of these spoils any act's text, by replacing the one piece with the other.
table Damage   | sound: Str   | spoiled: Str {
  unknown_limb | `"limb":"`   | `"limb":"third_`
  wrong_type   | `"beats":[`  | `"beats":[7,`
  out_of_range | `"tip":`     | `"tip":9`
  missing_part | `"rig":`     | `"gear":`
  off_the_rail | `"eyelet":0` | `"eyelet":10`
  eyelet_twice | `"cords":[`  | `"cords":[{"anchor":"hat","eyelet":0,"limb":"moon"},`
}

test "whichever acts and coins are damaged, all the others are read" (
  entries: [(Damage?, Coins, Bool); 8],
) {
  var acts = List<Text>(), purses = List<Text>(), spared = Progress()
  for position, (damage, coins, are_coins_spoiled) in entries {
    (id, act) = (scenes[position].id, json.encode(solution_to(position)))
    if damage is some(kind) {
      acts.push("\"{id}\":{act.replace(kind.sound, kind.spoiled)}")
    } else {
      acts.push("\"{id}\":{act}")
      spared.acts[id] = solution_to(position)
    }

    if are_coins_spoiled {
      purses.push("\"{id}\":{["4", "-1", "null", "[]"][coins]}")
    } else {
      purses.push("\"{id}\":{coins}")
      spared.coins[id] = coins
    }
  }

  saved = "\{\"acts\":\{{acts.join(",")}},\"coins\":\{{purses.join(",")}}}"
  expect read_progress(saved) == spared
  expect is_intact(saved) == (spared.acts.size == 8 and spared.coins.size == 8)
}

test "what's saved is read back whole, and text that isn't a career isn't taken for an empty one" {
  var kept = Progress()
  for position, scene in scenes {
    expect kept.keep_act(scene, scene.first_act(), solution_to(position))
    _ = kept.earn(scene, solution_to(position))
  }

  expect read_progress(json.encode(kept)) == kept and is_intact(json.encode(kept))
  expect read_progress(each("", "]", "[]", `{"acts":`)) is none
}
