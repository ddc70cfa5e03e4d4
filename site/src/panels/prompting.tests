import test_tabs { BrowserTab, css, open_tab }

import ../player {
  headline, open_scene, perform, press_line, purse, responses, row_of, strings, tie,
  tie_referees_rig, tie_through,
}

with test_tabs

fn open_checked(scene: Str) -> BrowserTab {
  tab = open_tab("/?scene={scene}")
  tab.click("Check my strings")
  tab
}

fn marks(tab: BrowserTab) -> List<Text> { tab.texts(css(".reach")) }

fn reason(tab: BrowserTab) -> Text { tab.texts(css(".reason")).join("") }

test "the marks follow the strings, and the switch is off when a scene opens" {
  tab = open_tab("/?scene=sleeping-dragons")
  press_line(tab, 1)
  expect marks(tab) == [] and tab.count(css(".advice")) == 0
  tab.click("Check my strings")
  expect marks(tab) == ["Twitchy", "Twitchy", "Out of reach"]
  expect tab.is_visible("Write the gesture") and tab.is_visible("Ask the prompter")
  expect reason(tab) == "No gesture puts the queen's head at 1 and the dragon's head at 0 together."
  press_line(tab, 3)
  expect reason(tab) == "No gesture puts the queen's head at 3 and the dragon's head at 1 together."
  expect not tab.is_visible("Write the gesture")

  tab.click("Slack 1 for string 2, Dragon's head")
  expect marks(tab) == ["Clean", "Twitchy", "Out of reach"]
  tab.click("Slack 2 for string 2, Dragon's head")
  expect marks(tab) == ["Clean", "Clean", "Clean"] and tab.is_visible("Write the gesture")
  expect reason(tab) == ""
  tab.click("Undo")
  expect marks(tab) == ["Clean", "Twitchy", "Out of reach"]

  if each(true, false) {
    open_scene(tab, "reluctant-knight")
    open_scene(tab, "sleeping-dragons")
  } else {
    tab.reload()
  }

  expect not tab.is_checked("Check my strings") and tab.count(css(".reach, .practiced")) == 0
}

test "writing each line's gesture is an ordinary edit, and costs no coins" {
  tab = open_checked("royal-referee")
  tie_referees_rig(tab)
  (tied, lifts) = (strings(tab), responses(tab))
  expect marks(tab) == ["Clean", "Clean", "Clean", "Clean", "Clean"]
  for line in reverse 1..=5 {
    press_line(tab, line)
    tab.click("Write the gesture")
    expect headline(tab) == "Practice: beat {line} matches line {line} cleanly."
  }

  expect row_of(tab, "shrug") == "--MLM" and row_of(tab, "stomp") == "SL-MM"
  tab.click("Undo")
  expect row_of(tab, "shrug") == "--MLM" and row_of(tab, "stomp") == "-L-MM"
  tab.click("Redo")
  expect strings(tab) == tied and responses(tab) == lifts and purse(tab, "royal-referee") == 0
  expect perform(tab) == 3 and purse(tab, "royal-referee") == 3
}

test "the gesture has the fewest twitches, then the fewest notches, then the smallest shrug" {
  tab = open_checked("good-morning")
  press_line(tab, 1)
  tie(tab, "hat", "queen's head")
  tab.click("Write the gesture")
  expect row_of(tab, "shrug") == "---" and row_of(tab, "tip") == "S--"
  tab.click("Slack 1 for string 2, Queen's head")
  tab.click("Write the gesture")
  expect row_of(tab, "shrug") == "S--" and row_of(tab, "tip") == "---"
  tie(tab, "right elbow", "queen's hand")
  tab.click("Write the gesture")
  expect row_of(tab, "shrug") == "---" and row_of(tab, "tip") == "M--"
}

test "it's written on the present beat, and writing it again leaves nothing more to undo" {
  tab = open_checked("good-morning")
  press_line(tab, 1)
  tab.click("Rehearse beat 3")
  for _ in 0..2 { tab.press_in("Write the gesture", "enter") }
  expect row_of(tab, "shrug") == "S-S"
  tab.click("Undo")
  expect row_of(tab, "shrug") == "S--" and tab.is_disabled("Undo")
}

test "a twitchy line's gesture plays it with a twitch, and its reason may take three limbs" {
  tab = open_checked("royal-referee")
  tie_through(tab, "left elbow", "1 (×1)", "knight's sword")
  tie_through(tab, "right knee", "3 (×1)", "knight's sword")
  tie_through(tab, "left elbow", "4 (×1)", "queen's hand")
  tie_through(tab, "right knee", "2 (×2)", "dragon's head")
  expect marks(tab) == ["Twitchy", "Twitchy", "Twitchy", "Out of reach", "Clean"]
  press_line(tab, 1)
  tab.click("Write the gesture")
  expect row_of(tab, "shrug") == "-----" and row_of(tab, "stomp") == "S----"
  expect tab.texts(css(".twitch strong")) == ["Dragon's head twitches to 2, and should be still."]
  expect reason(tab)
    == "No gesture puts the queen's hand at 0, the knight's sword at 1 and the dragon's head at 0 together."
  press_line(tab, 4)
  expect reason(tab)
    == "No gesture puts the queen's hand at 3 and the knight's sword at 2 together."
}

test "a challenge has the switch, and free play doesn't" {
  tab = open_checked("2-10000000-21000000")
  tie_through(tab, "left knee", "2 (×2)", "queen's head")
  expect marks(tab) == ["Out of reach", "Out of reach"]
  press_line(tab, 1)
  expect reason(tab) == "No gesture puts the queen's head at 1."
  press_line(tab, 2)
  expect reason(tab) == "No gesture puts the queen's hand at 1."
  open_scene(tab, "free-play")
  expect not tab.is_visible("Check my strings") and marks(tab) == []
}

test "the marks follow another tab's change to the strings" {
  tab = open_checked("sleeping-dragons")
  open_tab("/?scene=sleeping-dragons").click("Slack 2 for string 2, Dragon's head")
  expect marks(tab) == ["Clean", "Clean", "Clean"]
}

test "the keys still work while the switch has the focus" {
  tab = open_tab("/")
  tab.click("Cut string 1, Queen's head")
  tab.press_in("Check my strings", "space")
  tab.press("ctrl+z")
  tab.press(".")
  expect marks(tab)[0] == "Clean" and tab.is_visible("Remove beat 2")
}

test "the largest challenge is checked, with every eyelet taken and a reason of five limbs" {
  set_time_limit(120s)
  tab = open_checked("10-10000000-20000000-30000000-11000000-33333000-00000110-00000001-33333333")
  for (anchor, limb) in [
    ("left elbow", "queen's hand"),
    ("hat", "knight's sword"),
    ("left knee", "knight's leg"),
    ("right knee", "dragon's head"),
  ] {
    tie(tab, anchor, "queen's head")
    tie(tab, anchor, limb)
  }

  for limb in ["dragon's wing", "dragon's tail"] { tie(tab, "hat", limb) }
  press_line(tab, 3)
  expect marks(tab)[2] == "Twitchy" and marks(tab)[5..].all(mark => mark == "Out of reach")
  tab.click("Slack 1 for string 10, Dragon's tail")
  expect reason(tab)
    == "No gesture puts the queen's head at 3, the queen's hand at 0, the knight's sword at 0, the knight's leg at 0 and the dragon's head at 0 together."
}

test "a double click on a line doesn't write a gesture, though the button slides under the pointer" {
  set_time_limit(120s)
  tab = open_checked("good-morning")
  tie(tab, "hat", "queen's hand")
  press_line(tab, 1)
  tab.point_at(css("#line-2"), 60.0, tab.bounding_box(css("#line-2")).height - 18.0)
  tab.double_click(css("#line-2"))
  expect tab.count(css("#line-2 .advice button:hover")) == 1 and row_of(tab, "tip") == "---"
}
