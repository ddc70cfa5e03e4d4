import test_tabs { css, open_tab }

with test_tabs

test "the performer stands with all eight limbs on his stage" {
  expect open_tab("/").count(css("[data-limb]")) == 8
}
