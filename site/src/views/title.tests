// The first screen's notice of a save that can't be read.
import test_tabs { css }
import ../art/easel { Easel }
import ../driver { cut_save, open_with, save_of, sound_save, text_of }
import ../play/career { Career }
import ../rules/chronicle { Visit }
import ../rules/samples

with test_tabs, Easel = driver.NoPaint {}

const notice = "Your saved game and best score couldn't be read. Opening the station starts afresh."

fn overeaten_save() -> Text {
  var career = Career { ..Career(7), days: 1 }
  career.chronicle.add_visit(Visit { ..samples.visit(:gus), brought: 9, picked: 9, bites: 2 })
  save_of(career, best_score: 700)
}

test "the first screen says that a save couldn't be read, until a new game starts" {
  tab = open_with(each(cut_save(), overeaten_save()))
  expect tab.is_visible(notice)
  tab.reload()
  expect tab.is_visible(notice)
  tab.click("Open the station")
  expect text_of(tab, "#day") == "Day 1 of 5" and not tab.screen().contains("couldn't be read")
  tab.reload()
  expect tab.is_visible("Open the station") and not tab.is_visible(notice)
}

test "there's no notice with nothing saved, or with a sound save of any age" {
  from_before_the_reserve = `{"career":{"seed":7,"days":3,"belly":{"crumbs":342000},`
    + `"chronicle":{"incidents":[],"visits":[]}},"best_score":700}`
  saved = each(none, some(sound_save()), some(from_before_the_reserve))
  tab = open_with(saved)
  expect tab.is_visible(if saved is none { "Open the station" } else { "Continue your game" })
  expect not tab.screen().contains("couldn't be read")
}

test "the notice covers nothing, and is on the screen with the button, even on a phone" {
  set_time_limit(2m)
  tab = open_with(cut_save(), has_touch: each(false, true))
  for (width, height) in [(320, 568), (568, 320), (390, 660), (844, 390), (1280, 720)] {
    tab.resize(width, height)
    tab.reload()
    expect text_of(tab, ".notice") == notice and not tab.overflows_horizontally(css("html"))
    words = tab.bounding_box(css(".notice"))
    others = tab.bounding_boxes(css("canvas, .masthead, .briefing"))
    expect others.size == 3 and others.all(box => not box.overlaps(words))
    expect not others[1].overlaps(others[2])

    // Only an upright screen has to be scrolled for the tips.
    for box in [
      words,
      if width > height { others[2] } else { tab.bounding_box("Open the station") },
    ] {
      expect 0.0 <= box.y and box.y + box.height <= F64(height)
    }
  }
}

test "however a save is damaged, the first screen either offers its game or has the notice" {
  set_time_limit(2m)
  whole = overeaten_save().replace(`"picked":9`, `"picked":5`)
  tab = open_with(whole)
  expect tab.is_visible("Continue your game")
  for at in 0..whole.size {
    (start, rest) = (whole[..at], whole[at + 1..])
    for damaged in ["{start}", "{start}x{rest}"] {
      driver.store(tab, damaged)
      expect tab.is_visible("Continue your game") != tab.is_visible(notice)
    }
  }
}

test "opening the station starts afresh, even if the save went bad after the page was opened" {
  tab = open_with(each(save_of(Career(7)), sound_save()))
  driver.store(tab, cut_save())
  expect tab.is_visible(notice)
  tab.click("Open the station")
  expect text_of(tab, "#day") == "Day 1 of 5" and driver.saved_game(tab)?.days == 0
}
