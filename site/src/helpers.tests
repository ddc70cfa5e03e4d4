import ./rig { Cord, Leverage, Rig }

pub fn rig_of(eyelets: [Leverage], cords: [Cord]) -> Rig {
  var rigged = Rig(eyelets)
  for cord in cords {
    if not rigged.tie(cord) { panic("eyelet {cord.eyelet} isn't free") }
  }

  rigged
}
