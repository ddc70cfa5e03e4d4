import test_tabs { css, open_tab }

import ../player { press_line, press_square, solve_first_scene }

with test_tabs

test "the script gives each limb's height for each line" {
  tab = open_tab("/")
  expect tab.texts(css(".limbs span")) == ["Queen head", "Queen hand"]
  expect tab.texts(css(".wanted")) == ["1", "0", "0", "3", "2", "1"]
  expect tab.texts(css(".credited .mark")) == ["1"] and tab.texts(css(".wanted.met")) == ["1"]
  tab.click("Rehearse beat 3")
  expect tab.texts(css(".awaited .mark")) == ["2"] and tab.count(css(".wanted.met")) == 0
}

test "spoiling the first line takes the credit from those after it" {
  tab = open_tab("/")
  solve_first_scene(tab)
  expect tab.texts(css(".credited .mark")) == ["1", "2", "3"]
  expect tab.texts(css(".beat-number.clean")) == ["1", "2", "3"]
  press_square(tab, "shrug-1")
  expect tab.count(css(".credited")) == 0 and tab.count(css(".beat-number.clean")) == 0
  expect tab.texts(css(".wanted.over")) == ["1"]
  expect tab.texts(css(".beat-number.twitchy")) == ["1", "2", "3"]
}

test "the limbs' names go with the line that's practiced, for as long as it is" {
  tab = open_tab("/")
  for number in [3, 2] {
    press_line(tab, number)
    expect tab.texts(css("#line-{number} .limbs span")) == ["Queen head", "Queen hand"]
    expect tab.count(css("li .limbs")) == 1
  }

  tab.click("End practice")
  expect tab.count(css("li .limbs")) == 0
}
