// Reads a whole show back from the page, and compares it with a plain model of README.md's rules.
// No claim covers the code between the rules and the screen. The model calls none of the rules.
import random
import test_tabs { BrowserTab, css, open_tab }

import ./player { headline, perform, press_line, purse }
import ./rules/act { Act, Beat }
import ./rules/body { Anchor, Gesture, Pull }
import ./rules/cast { Limb, Pose }
import ./rules/helpers { rig_of, solution_to }
import ./rules/repertoire { scenes }
import ./rules/rig { Cord, Slack }
import ./saves { load, saved_text }

with test_tabs

// In the fifth scene, two strings already share a limb, and the spare eyelet has the most leverage.
const position = 4
const referee = scenes[position]

// An act that's made at random seldom plays a line, so these spoil one that's faultless.

type Slip =
  | spare_string(Int, Int, Slack)
  | slack(Int, Slack)
  | swap(Int, Int)
  | extra_beat(Int, Pull, Pull)

fn draw_slip(edit dice: random.Rng) -> Slip {
  match dice.below(4) {
    0 => :spare_string(dice.below(3), dice.below(3), Slack(dice.below(3)))
    1 => :slack(dice.below(4), Slack(dice.below(3)))
    2 => :swap(dice.below(5), dice.below(5))
    else => :extra_beat(dice.below(6), Pull(dice.below(4)), Pull(dice.below(4)))
  }
}

fn spoiled_by(slips: [Slip]) -> Act {
  var cords = copy solution_to(position).rig.cords, beats = copy solution_to(position).beats
  for slip in slips {
    match slip {
      :spare_string(anchor, limb, slack) => {
        cords.truncate(4)
        cords.push(Cord {
          anchor: referee.anchors()[anchor],
          eyelet: 4,
          limb: referee.limbs()[limb],
          slack,
        })
      }
      :slack(cord, slack) => cords[cord].slack = slack
      :swap(one, other) => beats.swap(one, other)
      :extra_beat(at, shrug, stomp) =>
        beats.insert(at, Beat { id: beats.size, gesture: Gesture { shrug, stomp } })
    }
  }

  Act { rig: rig_of(referee.eyelets, cords), beats }
}

// What the notes should say of one beat, and the limbs of the strings that are traced in red.
data Told { complaints: List<Text> = [], traces: List<Text> = [], blamed: List<Size> = [] }

fn pull_on(cord: Cord, gesture: Gesture) -> Int {
  if cord.anchor == :right_knee { gesture.stomp } else { gesture.shrug }
}

fn demand_of(cord: Cord, gesture: Gesture) -> Int {
  ((pull_on(cord, gesture) - cord.slack) * referee.eyelets[cord.eyelet]).clamp(0, 3)
}

fn height(cords: [Cord], limb: Limb, gesture: Gesture) -> Int {
  cords.filter(cord => cord.limb == limb).map(cord => demand_of(cord, gesture)).max() else 0
}

fn tell(cords: [Cord], gesture: Gesture, line: Pose) -> Told {
  var told = Told {}
  for limb in Limb.all {
    (lift, wanted) = (height(cords, limb, gesture), line.lift(limb))
    if lift <= wanted { continue }
    should = if wanted == 0 { "be still" } else { "stop at {wanted}" }
    told.complaints.push("{limb.label} twitches to {lift}, and should {should}.")
    for index, cord in cords {
      if cord.limb != limb or demand_of(cord, gesture) <= wanted { continue }
      size = ["still", "small", "medium", "large"][pull_on(cord, gesture)]
      movement = if cord.anchor == :right_knee { "stomp" } else { "shrug" }
      eyelet = "eyelet {cord.eyelet + 1} (×{referee.eyelets[cord.eyelet]})"
      told.traces.push(
        "lift {demand_of(cord, gesture)} ← {eyelet} ← slack {cord.slack} ← {cord.anchor.label} ← {size} {movement}"
      )
      told.blamed.push(index)
    }
  }

  told
}

fn is_match(cords: [Cord], gesture: Gesture, line: Pose) -> Bool {
  Limb.all.all(limb => line.lift(limb) == 0 or line.lift(limb) == height(cords, limb, gesture))
}

// Whether each beat earns a credit.
fn find_credits(played: Act) -> List<Bool> {
  var earns = List<Bool>()
  for beat in played.beats {
    earns.push(
      referee.lines.get(earns.count(it => it)) is some(line)
        and is_match(played.rig.cords, beat.gesture, line.pose)
    )
  }

  earns
}

fn is_traced_in_red(tab: BrowserTab, index: Size) -> Bool {
  line = tab.attribute(css(".cord:nth-child({index + 1} of .cord) .thread"), "d") else return false
  tab.count(css(".blame[d=\"{line}\"]")) == 1
}

fn expect_told(tab: BrowserTab, told: Told) {
  expect tab.texts(css(".twitch strong")) == told.complaints
  expect tab.texts(css(".trace")) == told.traces
  expect tab.count(css(".blame")) == told.blamed.size
  expect told.blamed.all(index => is_traced_in_red(tab, index))
}

// Rehearses each beat and then performs, and returns the coins.
fn read_back(played: Act) -> Int {
  tab = open_tab("/")
  load(tab, referee.id, played)
  cords = played.rig.cords
  earns = find_credits(played)
  var credited = 0, twitches = 0
  for at, beat in played.beats {
    is_extra = not earns[at] and earns[at + 1..].has(true)
    line = referee.lines.get(credited)?.pose else Pose {}
    told = tell(cords, beat.gesture, if is_extra { Pose {} } else { line })
    tab.click("Rehearse beat {at + 1}")
    expect_told(tab, told)
    if is_extra {
      cue = (at + 1 + (earns[at + 1..].find(true) else panic("it's extra"))) + 1
      expect tab.texts(css(".notes h2"))[0].ends_with("Beat {cue} plays line {credited + 1}.")
      expect tab.count(css(".shortfall, .stuck, .ghost-limb, .wanted.met")) == 0
    }

    if earns[at] { credited += 1 }
    twitches += told.complaints.size
  }

  expect tab.count(css(".credited")) == credited
  coins = if credited < 5 { 0 } else if twitches > 0 { 1 } else if cords.size > 4 { 2 } else { 3 }
  expect perform(tab) == coins and purse(tab, referee.id) == coins
  expect tab.texts(css(".review .aside"))
    == ["{credited} of 5 played", twitches.with_noun("twitch", "twitches"), "{cords.size} tied"]
  coins
}

// A show takes a second or two to read back, so this draws a dozen acts and not the usual hundreds.
test "the page's traces, credits and coins agree with a plain model" {
  set_time_limit(120s)
  var dice = random.new(u64(each(0..12)))
  _ = read_back(spoiled_by(List.filled_by(3, _ => draw_slip(edit dice))))
}

test "they agree for each number of coins, and when two strings share the blame" {
  set_time_limit(120s)
  (slips, coins): (List<Slip>, Int) = each(
    ([], 3),
    ([:spare_string(2, 0, 2)], 2),
    ([:extra_beat(5, 3, 3)], 1),
    ([:swap(0, 1)], 0),
    ([:extra_beat(1, 0, 0), :extra_beat(2, 2, 0)], 1),
  )
  expect read_back(spoiled_by(slips)) == coins
}

test "practice agrees with the model for each line on each beat, and leaves the show alone" {
  set_time_limit(120s)
  var dice = random.new(u64(each(0..6)))
  played = spoiled_by(List.filled_by(3, _ => draw_slip(edit dice)))
  (tab, earns) = (open_tab("/"), find_credits(played))
  load(tab, referee.id, played)
  tab.set_frame_rate(4)
  cues = List.filled_by(earns.size, at => Int(at)).filter(at => earns[at])
  before = signs_of_the_show(tab)
  for number, line in referee.lines {
    press_line(tab, number + 1)
    counted_on = (cues.last() else -1) + 1 + number - cues.size
    turned_to = cues.get(number) else min(counted_on, earns.size - 1)
    expect headline(tab).starts_with("Practice: beat {turned_to + 1} ")
    for at, beat in played.beats {
      tab.click("Rehearse beat {at + 1}")
      expect_told(tab, tell(played.rig.cords, beat.gesture, line.pose))
      matches = is_match(played.rig.cords, beat.gesture, line.pose)
      expect headline(tab)
        .contains("{if matches { "matches" } else { "doesn't match" }} line {number + 1}")
      expect tab.count(css(".no-credit")) == Int(matches and cues.get(number) != at)
      expect tab.count(css(".stuck")) == 0 and signs_of_the_show(tab) == before
    }
  }
}

fn signs_of_the_show(tab: BrowserTab) -> (List<List<Text>>, Text?) {
  (
    [".credited .mark", ".beat-number.clean", ".beat-number.twitchy"].map(it => tab.texts(css(it))),
    saved_text(tab),
  )
}
