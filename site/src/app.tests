import test_tabs { BrowserTab, css, open_tab, wait }

with test_tabs

// The wrasse has a black stripe that runs back from its mouth.
fn has_stripe_at(tab: BrowserTab, x: F64, y: F64) -> Bool {
  tab.color_at(css("#reef"), x, y).b < 70
}

test "the wrasse swims to the pointer" {
  tab = open_tab("/")
  tab.resize(1280, 720)
  tab.set_frame_rate(4)
  tab.point_at(css("#reef"), 700.0, 150.0)
  wait(1s)
  expect has_stripe_at(tab, 675.0, 149.0)
}

test "the wrasse swims while an arrow key is held" {
  tab = open_tab("/")
  tab.resize(1280, 720)
  tab.set_frame_rate(4)
  wait(1s)
  expect has_stripe_at(tab, 615.0, 249.0)
  tab.key_down("right")
  wait(3s)
  expect has_stripe_at(tab, 1255.0, 249.0) and not has_stripe_at(tab, 615.0, 249.0)
}
