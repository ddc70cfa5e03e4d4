import test_tabs { css, wait }

import ../hand { laptop, open_window }
import ../player { drawn, write_row }

with test_tabs

test "a browser that asks for reduced motion gets no frames between two poses" {
  set_time_limit(120s)
  (tab, is_reduced) = (open_window("good-morning", laptop).tab, each(true, false))
  tab.set_reduced_motion(is_reduced)
  tab.set_frame_rate(60)
  var frames = Set.of([drawn(tab, "queen_head")])
  write_row(tab, "shrug", "L")

  // This looks more often than a frame comes.
  for _ in 0..20 {
    frames.add(tab.attribute(css(".puppets [data-limb=queen_head]"), "transform") else "")
    wait(10ms)
  }

  frames.add(drawn(tab, "queen_head"))
  (at_1, at_3) = ("translate(278.0 484.0) rotate(22.0)", "translate(278.0 484.0) rotate(66.0)")
  expect frames.has(at_1) and frames.has(at_3) and (frames.size == 2) == is_reduced
}
