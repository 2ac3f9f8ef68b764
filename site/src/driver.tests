// Steps that the page's tests share.
import browser
import json
import test_tabs { BrowserTab, css, open_blank_tab, wait }
import ./art/easel { Easel }
import ./play/career { Career }
import ./play/reef { Vector }

pub data NoPaint {}

pub NoPaint is Easel {
  fn pen_for(self, _canvas: HTMLCanvasElement) -> CanvasRenderingContext2D? { none }
}

// In a window of this size, a pixel of the canvas is a unit of the reef.
pub fn open_saved(saved: Career) -> BrowserTab {
  tab = open_blank_tab()
  tab.resize(1280, 720)
  tab.set_frame_rate(4)
  tab.visit("/")
  save(tab, saved)
  tab
}

// The page takes this for the work of another tab.
pub fn save(tab: BrowserTab, saved: Career) {
  tab.store(:local, "cleaning-station", "\{\"career\":{json.encode(saved)}}")
}

pub fn start_first_day() -> BrowserTab {
  tab = open_saved(Career(7))
  tab.click("Open the station")
  tab
}

pub fn point(tab: BrowserTab, place: Vector) { tab.point_at(css("#reef"), place.x, place.y) }

// This takes half a second.
pub fn nip(tab: BrowserTab, place: Vector) {
  point(tab, place)
  tab.pointer_down()
  tab.pointer_up()
  wait(500ms)
}

pub fn text_of(tab: BrowserTab, selector: Str) -> Text { tab.texts(css(selector)).join(" | ") }
