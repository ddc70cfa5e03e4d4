// Copies an act onto another rail, where the same leverages may be at other eyelets.
import ./act { Act }
import ./rig { Cord, Leverage, Rig }

// The rail has too few eyelets of this leverage for each string to have its own.
pub data Shortage { leverage: Leverage, strings: Size, eyelets: Size }

pub fn Shortage.explanation(self) -> Text {
  "Can't remix this act: it has {@strings} strings at ×{@leverage}, and free play has only {@eyelets} such eyelets. Cut one, or change its leverage."
}

pub fn onto(rail: [Leverage], source: Act) -> Act {
  Act { rig: restrung(rail, source.rig), beats: source.beats }
}

fn restrung(rail: [Leverage], source: Rig) -> Rig {
  var rigged = Rig(rail)
  for cord in source.cords {
    leverage = source.eyelets[cord.eyelet]
    eyelet = eyelet_for(cord, source, rigged) else fail Shortage {
      leverage,
      strings: source.cords.count(other => source.eyelets[other.eyelet] == leverage),
      eyelets: rail.count(offered => offered == leverage),
    }

    if not rigged.tie(Cord { ..cord, eyelet }) { panic("only a free eyelet is chosen") }
  }

  rigged
}

// `rigged` has the strings that come before this one. An eyelet is held for a later string that can
// keep its number.
fn eyelet_for(cord: Cord, source: Rig, rigged: Rig) -> Size? {
  leverage = source.eyelets[cord.eyelet]
  if rigged.eyelets.get(cord.eyelet) == leverage { return cord.eyelet }
  rigged.free_eyelets()
    .filter(eyelet => rigged.eyelets[eyelet] == leverage and not is_held(eyelet, leverage, source))
    .min_by(eyelet => ((eyelet - cord.eyelet).abs(), eyelet))
}

fn is_held(eyelet: Size, leverage: Leverage, source: Rig) -> Bool {
  source.cord_through(eyelet) is not none and source.eyelets[eyelet] == leverage
}
