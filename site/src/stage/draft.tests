import ../rules/helpers { rig_of }
import ../rules/rig { Leverage }

fn eyelet_for(limb: Limb, rig: Rig) -> Size? { Draft { anchor: :hat, limb }.finished(rig)?.eyelet }

test "with no eyelet chosen, a string gets the nearest free one of the least leverage" {
  // The queen stands at the left end of the rail, and the dragon's tail lies at the right.
  rail: List<Leverage> = [3, 1, 2, 1, 2]
  expect eyelet_for(:queen_head, rig_of(rail, [])) == 1
  expect eyelet_for(:dragon_tail, rig_of(rail, [])) == 3

  order: List<Size> = [1, 3, 2, 4, 0]
  taken = order.map(eyelet => Cord { anchor: :hat, eyelet, limb: :moon })
  expect eyelet_for(:queen_head, rig_of(rail, taken[..1])) == 3
  expect eyelet_for(:queen_head, rig_of(rail, taken[..2])) == 2
  expect eyelet_for(:dragon_tail, rig_of(rail, taken[..2])) == 4
  expect eyelet_for(:queen_head, rig_of(rail, taken)) is none
}
