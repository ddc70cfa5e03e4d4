// A string that's being tied. Its two ends and its eyelet may be chosen in any order.
import ../rules/body { Anchor }
import ../rules/cast { Limb }
import ../rules/rig { Cord, Rig }
import ./layout
import ./pegboard { Peg }

pub data Draft { anchor: Anchor? = none, eyelet: Size? = none, limb: Limb? = none }

pub fn Draft.has(self, peg: Peg) -> Bool {
  match peg {
    :anchor(anchor) => @anchor == anchor
    :eyelet(eyelet) => @eyelet == eyelet
    :limb(limb) => @limb == limb
  }
}

// Takes the string to a peg, in place of any other of that kind.
pub fn Draft.add(edit self, peg: Peg) {
  match peg {
    :anchor(anchor) => @anchor = anchor
    :eyelet(eyelet) => @eyelet = eyelet
    :limb(limb) => @limb = limb
  }
}

pub fn Draft.remove(edit self, peg: Peg) {
  match peg {
    :anchor(_) => @anchor = none
    :eyelet(_) => @eyelet = none
    :limb(_) => @limb = none
  }
}

// Whether this peg would be the string's second end.
pub fn Draft.ends_at(self, peg: Peg) -> Bool {
  match peg {
    :anchor(_) => @limb is not none
    :eyelet(_) => false
    :limb(_) => @anchor is not none
  }
}

// Whether this peg is an end of a kind that the string has already, and not that end itself.
pub fn Draft.doubles(self, peg: Peg) -> Bool {
  match peg {
    :anchor(anchor) => @anchor is some(other) and other != anchor
    :eyelet(_) => false
    :limb(limb) => @limb is some(other) and other != limb
  }
}

// The string, once it has both its ends and there's an eyelet for it.
pub fn Draft.finished(self, rig: Rig) -> Cord? {
  claim (result is not none)
    == (@anchor is not none
      and @limb is not none
      and (@eyelet is not none or not rig.free_eyelets().is_empty()))
  claim if result is some(cord) {
    @anchor == cord.anchor and @limb == cord.limb and cord.slack == 0
  }

  claim if result is some(cord) and @eyelet is some(chosen) { cord.eyelet == chosen }

  // A player who chooses no eyelet isn't given a taken one, or more leverage than is needed.
  claim if result is some(cord) and @eyelet is none {
    rig.free_eyelets().has(cord.eyelet)
      and every free in rig.free_eyelets() { rig.eyelets[cord.eyelet] <= rig.eyelets[free] }
  }

  limb = try @limb
  Cord { anchor: try @anchor, limb, eyelet: @eyelet else try plainest_eyelet(rig, limb) }
}

// Of the free eyelets that have the least leverage, the one that's nearest the limb.
fn plainest_eyelet(rig: Rig, limb: Limb) -> Size? {
  rig.free_eyelets().min_by(eyelet => {
    across = layout.eyelet_point(eyelet, rig.eyelets.size).x - layout.ring_point(limb, 0.0).x
    (rig.eyelets[eyelet], across.abs().to_int_clamped())
  })
}
