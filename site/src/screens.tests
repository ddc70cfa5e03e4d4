// What's in sight on a laptop and on a phone. These tests need a real browser's layout.
import test_tabs { css, open_tab, wait }

import ./hand { Device, Hand, Setup, is_within, open_window }
import ./player { press_line, press_square, tie, tie_through, write_row }

with test_tabs

const limb_names: List<Text> = [
  "Queen head", "Queen hand", "Knight sword", "Knight leg", "Dragon head", "Dragon wing",
  "Dragon tail", "Moon",
]

// A laptop, and a phone either way up.
fn each_screen() -> Setup {
  each((Device.mouse, 1366, 700), (Device.mouse, 390, 800), (Device.mouse, 844, 390))
}

// The finale, with four twitches on beat 1.
fn open_a_tangle(setup: Setup) -> Hand {
  hand = open_window("stolen-moon", setup)
  for limb in ["queen's head", "knight's sword", "knight's leg", "dragon's head"] {
    tie(hand.tab, "hat", limb)
  }

  press_square(hand.tab, "tip-1")
  hand
}

// Whether all of this is in the part of the notes that scrolls, as they stand.
fn notes_show(hand: Hand, selector: Str) -> Bool {
  hand.shows(selector) and is_within(hand.box(selector), hand.box(".remarks"))
}

// Whether all of this is in the window, and clear of whatever stays there while the page scrolls.
fn shows_uncovered(hand: Hand, selector: Str) -> Bool {
  hand.shows(selector)
    and not ["#theater", ".notes-panel"].any(cover => hand.box(cover).overlaps(hand.box(selector)))
}

test "the notes open with the count of twitches, and step to each trace with the stage in sight" {
  set_time_limit(120s)
  hand = open_a_tangle(each_screen())
  tab = hand.tab
  expect tab.texts(css(".notes"))[0].starts_with("4 twitches")
  for position in [0, 1, 2, 3, 0] {
    twitch = "#twitch-{position}"
    expect tab.texts(css(".chosen small")) == ["{position + 1} of 4"]
    expect notes_show(hand, twitch)
    expect hand.shows(".tally") and hand.shows(".next") and hand.shows("#theater")
    tab.click("Next twitch")
  }
}

test "a stuck script leaves room for the first trace" {
  set_time_limit(120s)
  hand = open_a_tangle(each_screen())
  press_square(hand.tab, "tip-6")
  expect hand.tab.texts(css(".tally, .stuck"))
    == ["4 twitches", "The script has been stuck since beat 1"]
  expect hand.shows(".stuck") and notes_show(hand, "#twitch-0") and hand.shows("#theater")
}

test "practice leaves room for it too, and the cue card follows the line" {
  set_time_limit(120s)
  hand = open_a_tangle(each_screen())
  tab = hand.tab
  write_row(tab, "tip", "S----S-")
  press_line(tab, 6)
  expect tab.texts(css(".tally, .notes h2, .stuck"))
    == ["2 twitches", "Practice: beat 6 doesn't match line 6."]
  expect tab.texts(css(".twitch strong")) == [
    "Knight's sword twitches to 1, and should be still.",
    "Dragon's head twitches to 1, and should be still.",
  ]
  expect notes_show(hand, "#twitch-0")
  if hand.window.width < 1000.0 {
    expect tab.texts(css(".cue-card strong")) == ["Practice: line 6 wants these heights"]
    expect tab.texts(css(".cue-card .wanted")) == ["3", "0", "0", "3", "0", "0", "2", "0"]
  }

  for square in ["shrug-6", "stomp-6", "tip-7"] {
    press_square(tab, square)
    expect notes_show(hand, "#twitch-0") and hand.shows(".end-practice") and hand.shows("#theater")
  }
}

test "the prompter's advice comes into sight with its line, and takes no room from the notes" {
  set_time_limit(120s)
  hand = open_a_tangle(each_screen())
  tab = hand.tab
  press_square(tab, "tip-6")
  tab.click("Check my strings")
  press_line(tab, 6)
  expect tab.texts(css(".reach")) == List<Text>.filled(7, "Out of reach")
  expect tab.texts(css(".advice")) == ["No gesture puts the dragon's tail at 2."]
  expect hand.shows("#line-6") and not tab.overflows_horizontally(css("html"))
  for cover in ["#theater", ".notes-panel"] {
    expect not hand.box(cover).overlaps(hand.box("#line-6"))
  }

  expect notes_show(hand, "#twitch-0") and hand.shows("#theater")
}

test "a practiced line has each limb's name over its height, in sight with its reason and the stage" {
  set_time_limit(120s)
  hand = open_window("stolen-moon", each_screen())
  tab = hand.tab

  // These strings leave line 5 twitchy, which has the tallest advice, and line 7 out of reach.
  tie_through(tab, "hat", "4 (×2)", "knight's sword")
  tie_through(tab, "hat", "6 (×2)", "dragon's head")
  for limb in ["queen's hand", "knight's leg", "moon"] { tie(tab, "left elbow", limb) }
  tab.click("Check my strings")
  for (number, mark) in [(5, "Twitchy"), (7, "Out of reach"), (1, "Twitchy"), (5, "Twitchy")] {
    press_line(tab, number)
    line = "#line-{number}"
    expect tab.texts(css("{line} .reach")) == [mark] and tab.is_visible(css("{line} .reason"))
    expect shows_uncovered(hand, line) and hand.shows("#theater")
    expect not tab.overflows_horizontally(css("html"))
    expect tab.texts(css(".script li .limbs span")) == limb_names
    heights = tab.bounding_boxes(css("{line} .wanted"))
    for column, name in tab.bounding_boxes(css("{line} .limbs span")) {
      height = heights[column]
      expect (name.x + name.width / 2.0 - height.x - height.width / 2.0).abs() < 1.0
      expect is_within(name, hand.box(line)) and name.y < height.y
    }
  }
}

test "a match that has no credit leaves room for two traces, and for all of the notes' buttons" {
  set_time_limit(120s)
  hand = open_window("2-00001001-10000000", each_screen())
  tab = hand.tab
  for limb in ["queen's head", "dragon's head", "dragon's head"] { tie(tab, "right elbow", limb) }
  tie_through(tab, "right elbow", "9 (×2)", "moon")
  tab.click("Check my strings")
  press_line(tab, 2)
  tab.click("Write the gesture")
  expect tab.count(css("#twitch-0 .trace")) == 2 and notes_show(hand, "#twitch-0")
  expect [".no-credit", ".next", ".end-practice", "#theater"].all(part => hand.shows(part))
}

test "the longest headline leaves room for a first twitch that has two long traces" {
  set_time_limit(120s)
  hand = open_window("2-30000000-10000000", each_screen())
  tab = hand.tab
  for eyelet in ["4 (×3)", "9 (×2)"] { tie_through(tab, "right elbow", eyelet, "queen's head") }

  tab.click("Add a beat")
  write_row(tab, "shrug", "M-M")
  expect tab.texts(css(".notes h2"))
    == ["Beat 3 repeats line 1, which only counts once. Line 2 is next."]
  expect tab.count(css("#twitch-0 .trace")) == 2
  expect hand.shows(".stuck") and notes_show(hand, "#twitch-0") and hand.shows("#theater")
}

test "the notes start from the top again on another beat" {
  set_time_limit(120s)
  hand = open_a_tangle((Device.mouse, 390, 800))
  press_square(hand.tab, "tip-2")
  for _ in 0..3 { hand.tab.click("Next twitch") }
  hand.tab.click("Rehearse beat 1")
  expect hand.tab.texts(css(".chosen small")) == ["1 of 4"]
  expect is_within(hand.box("#twitch-0"), hand.box(".remarks"))
}

test "on a phone that's held sideways, the stage and the notes have room, and stay in sight" {
  set_time_limit(120s)
  hand = open_a_tangle((Device.mouse, 844, 390))
  expect hand.box("#theater").width >= 320.0 and hand.box(".notes").width >= 320.0
  expect hand.shows("#theater") and hand.shows(".notes")
}

test "wherever the squares are scrolled to, the whole stage is in sight and nothing covers it" {
  set_time_limit(120s)
  hand = open_a_tangle(
    each(
      (Device.mouse, 1366, 700),
      (Device.mouse, 1024, 600),
      (Device.mouse, 390, 800),
      (Device.mouse, 667, 375),
      (Device.mouse, 740, 360),
      (Device.mouse, 844, 390),
      (Device.mouse, 932, 430),
    )
  )
  expect hand.box("#theater").width >= 320.0 and hand.box(".notes").width >= 320.0
  expect not hand.tab.overflows_horizontally(css("html"))
  for square in ["shrug-1", "tip-1", "kick-1", "stomp-1", "stomp-7", "shrug-7"] {
    press_square(hand.tab, square)
    expect hand.shows("#theater") and hand.shows(".notes h2")
    for other in [".notes-panel", "[data-square={square}]"] {
      expect not hand.box("#theater").overlaps(hand.box(other))
    }
  }

  hand.tab.scroll_by(css("#theater"), 0.0, 2000.0)
  wait(1s)
  expect hand.shows("#theater")
}

test "each eyelet has its number above it, large enough to read and clear of the pegs" {
  set_time_limit(120s)
  tab = open_a_tangle(each_screen()).tab
  expect tab.texts(css(".eyelet-number")) == List.filled_by(10, eyelet => "{eyelet + 1}")
  expect tab.texts(css("g.eyelet"))[..4] == ["×1", "×3", "×1", "×2"]
  (eyelets, pegs) =
    (tab.bounding_boxes(css("g.eyelet circle")), tab.bounding_boxes(css(".peg:not(.eyelet)")))
  numbers = tab.bounding_boxes(css(".eyelet-number text"))
  for position, number in numbers {
    eyelet = eyelets[position]
    expect (number.x + number.width / 2.0 - eyelet.x - eyelet.width / 2.0).abs() < 1.0
    expect number.y < eyelet.y and number.height >= 13.0
    expect not (pegs + numbers[..position].list()).any(other => other.overlaps(number))
  }
}

test "on a phone, the heights that the beat wants are in sight whenever a square is" {
  set_time_limit(120s)
  hand = open_a_tangle(
    each((Device.mouse, 390, 800), (Device.mouse, 375, 667), (Device.mouse, 844, 390))
  )
  tab = hand.tab
  expect tab.texts(css(".cue-card strong")) == ["Beat 1 wants these heights"]
  expect tab.texts(css(".cue-card .limbs span")) == limb_names
  expect tab.texts(css(".cue-card .wanted")) == ["0", "1", "0", "0", "0", "0", "0", "1"]

  // This scrolls until the last row of squares has gone.
  loop {
    (card, last) = (hand.box(".cue-card"), hand.box("[data-square=stomp-1]"))
    if last.y + last.height <= card.y + card.height { break }
    expect is_within(card, hand.window)
    expect not card.overlaps(hand.box("#theater")) and not card.overlaps(hand.box(".notes-panel"))
    hand.scroll(60.0)
    if hand.box("[data-square=stomp-1]") == last { break }
  }
}

test "the cue card follows the beat, and wants stillness on an extra one" {
  set_time_limit(120s)
  tab = open_tab("/")
  tab.resize(390, 800)
  tie(tab, "hat", "queen's hand")
  press_square(tab, "tip-2")
  expect tab.texts(css(".cue-card .wanted")) == ["0", "3"]
  press_square(tab, "tip-3", times: 3)
  expect tab.texts(css(".cue-card .met")) == ["3"]
  tab.click("Rehearse beat 2")
  expect tab.texts(css(".cue-card strong")) == ["Beat 2 wants every limb still"]
  expect tab.texts(css(".cue-card .wanted")) == ["0", "0"]
    and tab.texts(css(".cue-card .over")) == ["0"]
}

test "the remix button can be reached by keys and by pointer, and a double click is one press" {
  set_time_limit(120s)
  hand = open_a_tangle(each_screen())
  tab = hand.tab
  tab.click("Check my strings")
  press_line(tab, 7)
  if each(true, false) {
    for _ in 0..2 { tab.press("tab") }
    expect tab.is_focused("Remix in free play") and shows_uncovered(hand, ":focus")
    expect hand.shows("#theater") and not tab.overflows_horizontally(css("html"))
    tab.press("enter")
  } else {
    tab.double_click("Remix in free play")
  }

  expect tab.texts(css(".script h2, .notes h2"))
    == ["Free Play", "The queen nods. Sir Pip draws and tiptoes. The dragon wakes."]
  expect hand.shows("#theater") and not tab.overflows_horizontally(css("html"))
  expect tab.count(css("main :focus, main:focus")) == 1
  tab.press("ctrl+z")
  expect tab.texts(css(".notes h2")) == ["Nobody moves."] and tab.is_disabled("Undo")
}
