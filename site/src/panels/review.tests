import test_tabs { BrowserTab, css, open_tab }

import ../hand { laptop, open_window }
import ../player { perform, press_square, tie }
import ../rules/helpers { solution_to }
import ../saves { load }

with test_tabs

// Opens a scene with its solution ready. `purses` has the coins that each scene has won so far.
fn open_solved(position: Size, purses: [Int]) -> BrowserTab {
  var coins = Map<Text, Int>()
  for at, won in purses { coins[scenes[at].id] = won }

  // A challenge's coins are kept with the scenes', and aren't among the 24.
  coins["1-10000000"] = 3
  tab = open_tab("/")
  load(tab, scenes[position].id, solution_to(position), coins: coins)
  tab
}

fn takings(tab: BrowserTab) -> List<Text> { tab.texts(css(".curtain-call strong")) }
fn offers(tab: BrowserTab) -> List<Text> { tab.texts(css(".curtain-call button")) }

test "a string too many is no fault to go and see, so the review leads to the next scene" {
  set_time_limit(120s)
  tab = open_window("sleeping-dragons", laptop).tab
  tab.click("Slack 2 for string 2, Dragon's head")
  tie(tab, "left elbow", "queen's head")
  expect perform(tab) == 2 and tab.is_visible("Warm applause")
  expect tab.texts(css(".review .aside")) == ["3 of 3 played", "0 twitches", "3 tied"]
  expect tab.texts(css(".review button")) == ["Back to the strings", "Next scene"]
  tab.click("Next scene")
  expect tab.texts(css(".script h2")) == ["The Reluctant Knight"]
}

test "the finale's review takes a curtain call, and offers the first scene that lacks a coin" {
  set_time_limit(120s)
  tab = open_solved(7, [3, 3, 2, 3, 3, 3, 3])
  expect perform(tab) == 3 and takings(tab) == ["23 of 24 coins"]
  expect offers(tab) == ["Scene 3: The Reluctant Knight", "Go to free play"]
  expect tab.is_focused("Scene 3: The Reluctant Knight") and not tab.is_visible("Next scene")
  tab.click("Scene 3: The Reluctant Knight")
  expect tab.texts(css(".script h2")) == ["The Reluctant Knight"] and tab.count(css(".review")) == 0
}

test "with every coin won, the curtain call only offers free play" {
  set_time_limit(120s)
  tab = open_solved(7, [3, 3, 3, 3, 3, 3, 3])
  expect perform(tab) == 3 and takings(tab) == ["24 of 24 coins"]
  expect offers(tab) == ["Go to free play"] and tab.is_focused("Go to free play")
  tab.click("Go to free play")
  expect tab.texts(css(".script h2")) == ["Free Play"] and tab.count(css(".review")) == 0
}

test "one coin is enough for a curtain call, which may offer the finale itself" {
  set_time_limit(120s)
  tab = open_solved(7, [3, 3, 3, 3, 3, 3, 3, 2])
  tab.click("Add a beat")
  press_square(tab, "tip-8")
  expect perform(tab) == 1 and takings(tab) == ["23 of 24 coins"]
  expect tab.is_focused("See what went wrong in beat 8")
  tab.click("Scene 8: The Dragon Who Stole the Moon")
  expect tab.count(css(".review")) == 0 and tab.is_visible("Remove beat 8")
}

test "scenes that were skipped count for nothing, and the first of them is offered" {
  set_time_limit(120s)
  tab = open_solved(7, [3, 0, 1])
  expect perform(tab) == 3 and takings(tab) == ["7 of 24 coins"]
  expect offers(tab) == ["Scene 2: Let Sleeping Dragons Lie", "Go to free play"]
}

test "a finale that earns no coin takes no curtain call, even if an earlier one did" {
  set_time_limit(120s)
  tab = open_solved(7, [3, 3, 3, 3, 3, 3, 3, 3])
  tab.click("Start this scene over")
  expect perform(tab) == 0 and tab.is_visible("The crowd drifts away")
  expect tab.count(css(".curtain-call")) == 0
}

test "no other scene takes a curtain call, even for the last coin" {
  set_time_limit(120s)
  tab = open_solved(6, [3, 3, 3, 3, 3, 3, 0, 3])
  expect perform(tab) == 3 and tab.is_visible("Next scene")
  expect tab.count(css(".curtain-call")) == 0
}

test "a curtain call and its buttons fit a phone, either way up" {
  set_time_limit(120s)
  tab = open_solved(7, [3, 3, 3, 3, 3, 3, 3])
  tab.click("Add a beat")
  press_square(tab, "tip-8")
  expect perform(tab) == 1
  for (width, height) in [(390, 800), (844, 390)] {
    tab.resize(width, height)
    for box in tab.bounding_boxes(css(".review h2, .review button")) {
      expect box.x >= 0.0 and box.x + box.width <= F64(width)
      expect box.y >= 0.0 and box.y + box.height <= F64(height)
    }
  }
}
