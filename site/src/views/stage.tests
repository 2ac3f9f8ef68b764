// These tests look at the picture itself.
import test_tabs { BrowserTab, css, wait }
import ../driver { start_first_day }
import ../play/reef { at }

with test_tabs

// The wrasse has a black stripe that runs back from its mouth.
fn has_stripe_at(tab: BrowserTab, x: F64, y: F64) -> Bool {
  tab.color_at(css("#reef"), x, y).b < 70
}

test "the wrasse swims to the pointer" {
  set_time_limit(2m)
  tab = start_first_day()
  driver.point(tab, at(700.0, 150.0))
  wait(1s)
  expect has_stripe_at(tab, 675.0, 149.0)
}

test "the wrasse swims while an arrow key is held" {
  set_time_limit(2m)
  tab = start_first_day()
  wait(1s)
  expect has_stripe_at(tab, 615.0, 249.0)
  tab.key_down("right")
  wait(3s)
  expect has_stripe_at(tab, 1255.0, 249.0) and not has_stripe_at(tab, 615.0, 249.0)
}

test "a key that's let go during a pause doesn't stay held" {
  set_time_limit(2m)
  tab = start_first_day()
  tab.key_down("right")
  tab.click("Pause")
  tab.key_up("right")
  tab.click("Resume")
  wait(2s)
  expect has_stripe_at(tab, 615.0, 249.0)
}
