// A window of some size, and a mouse or a finger that goes to a spot in it, whatever is there, as a
// player's does. This is for the page tests that need a real browser's layout.
import test_tabs { BoundingBox, BrowserTab, css, open_blank_tab, role, wait }

import ./stage/layout
import ./stage/point { Point, at }

pub type Device = mouse | finger

// What the player points with, and the window's width and height.
pub type Setup = (Device, Int, Int)

pub const laptop: Setup = (:mouse, 1366, 700)
pub const phone: Setup = (:finger, 390, 800)

pub data Hand { tab: BrowserTab, device: Device, window: BoundingBox }

pub fn open_window(scene: Str, setup: Setup) -> Hand {
  (device, width, height) = setup
  tab = open_blank_tab()
  if device == :finger { tab.add_touch_screen() }
  tab.resize(width, height)
  tab.visit("/?scene={scene}")
  tab.set_frame_rate(4)
  Hand {
    tab,
    device,
    window: BoundingBox { x: 0.0, y: 0.0, width: F64(width), height: F64(height) },
  }
}

// A browser scrolls by whole pixels, and lays out in fractions of one.
pub fn is_within(inner: BoundingBox, outer: BoundingBox) -> Bool {
  inner.x > outer.x - 1.0
    and inner.y > outer.y - 1.0
    and inner.x + inner.width < outer.x + outer.width + 1.0
    and inner.y + inner.height < outer.y + outer.height + 1.0
}

pub fn middle_of(box: BoundingBox) -> Point {
  at(box.x + box.width / 2.0, box.y + box.height / 2.0)
}

pub fn Hand.box(self, selector: Str) -> BoundingBox { @tab.bounding_box(css(selector)) }

// Whether all of this is in the window.
pub fn Hand.shows(self, selector: Str) -> Bool { is_within(@box(selector), @window) }

pub fn Hand.middle(self, target: Str) -> Point { middle_of(@tab.bounding_box(target)) }

// The middle of a button or a ring, such as "hat" or "queen's hand".
pub fn Hand.end(self, name: Str) -> Point { @middle(role(:button, "Tie to the {name}")) }

// The middle of an eyelet, by the number on its card, even if it's taken.
pub fn Hand.eyelet(self, number: Int) -> Point {
  middle_of(@tab.bounding_boxes(css("g.eyelet circle"))[number - 1])
}

// Where a point of the drawing is in the window.
pub fn Hand.on_stage(self, x: F64, y: F64) -> Point {
  stage = @box("#theater")
  at(stage.x, stage.y) + at(x, y) * (stage.width / layout.width)
}

fn Hand.in_page(self, spot: Point) -> Point {
  page = @box("body")
  spot - at(page.x, page.y)
}

pub fn Hand.down(self, spot: Point) {
  place = @in_page(spot)
  if @device == :finger {
    @tab.finger_down(css("body"), place.x, place.y)
  } else {
    @tab.point_at(css("body"), place.x, place.y)
    @tab.pointer_down()
  }
}

// Goes there in a straight line. A finger's step is eight moves, so the mouse makes as many.
pub fn Hand.slide(self, from: Point, to: Point) {
  (start, end) = (@in_page(from), @in_page(to))
  if @device == :finger {
    @tab.finger_move(css("body"), end.x, end.y)
    return
  }

  for step in 1..=8 {
    place = start + (end - start) * (F64(step) / 8.0)
    @tab.point_at(css("body"), place.x, place.y)
  }
}

pub fn Hand.up(self) {
  if @device == :finger { @tab.finger_up() } else { @tab.pointer_up() }
}

pub fn Hand.press(self, spot: Point) {
  @down(spot)
  @up()
}

// Goes down at the first spot, straight to each of the others, and up at the last.
pub fn Hand.drag(self, spots: [Point]) {
  @down(spots[0])
  for leg in 1..spots.size { @slide(spots[leg - 1], spots[leg]) }
  @up()
}

// Scrolls the page down by this many pixels, or as far as it goes.
pub fn Hand.scroll(self, pixels: F64) {
  @tab.scroll_by(css(".notes-panel > button"), 0.0, pixels.ceil())
  wait(500ms)
}
