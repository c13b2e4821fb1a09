// Watching a shower, by way of the sample that the page opens with.
import test_tabs { BrowserTab, css, open_blank_tab, wait }
import ./helpers { brightness, click_and_settle, figures, open_page, reading, settle, shines }

with test_tabs

fn shows_umbrella(tab: BrowserTab) -> Bool { shines(tab, (8000, 5200), (8000, 7600)) }
fn shows_fish(tab: BrowserTab) -> Bool { shines(tab, (12_750, 3200), (12_750, 6800)) }

test "the sample starts by itself, and can be paused and played on" {
  tab = open_page()
  wait(1s)
  tab.click("Pause")
  paused_at = reading(tab)
  expect paused_at.starts_with("2.") and paused_at.ends_with(" s before")
  wait(1s)
  expect reading(tab) == paused_at
  tab.click("Play")
  wait(1s)
  expect reading(tab).starts_with("1.")
}

test "each picture shows at its own moment, and only then" {
  tab = open_page()
  tab.click("Hold picture 1")
  settle()
  expect reading(tab) == "Lined up" and shows_umbrella(tab) and not shows_fish(tab)
  tab.click("Hold picture 3")
  settle()
  expect reading(tab) == "Lined up" and shows_fish(tab) and not shows_umbrella(tab)
}

test "scrubbing gathers the picture and scatters it, in either direction" {
  tab = open_page()

  // With a steady lamp, only the rings can account for the difference.
  if each(true, false) { tab.click("Slow and light each picture") }
  for (position, expected) in [
    (6060, "0.54 s after"), (4560, "Lined up"), (3060, "0.54 s before"),
  ] {
    tab.type("Time", "{position}")
    settle()
    expect reading(tab) == expected
    expect shows_umbrella(tab) == (expected == "Lined up")
  }
}

test "a picture is at its brightest just when the page says that it's lined up" {
  tab = open_page()
  tab.click("Slow and light each picture")
  var levels = List<Int>()
  for position in [4000, 4560, 5120] {
    tab.type("Time", "{position}")
    settle()
    levels.push(brightness(tab, (8000, 5200), (8000, 7600)))
  }

  expect levels[1] > levels[0] and levels[1] > levels[2]
}

test "pressing the track under a picture's number stops the rain at that picture" {
  tab = open_page()
  (marker, track) = (tab.bounding_box("Hold picture 3"), tab.bounding_box("Time"))
  tab.point_at("Time", marker.x + marker.width / 2.0 - track.x, track.height / 2.0)
  tab.pointer_down()
  tab.pointer_up()
  settle()
  expect reading(tab) == "Lined up" and shows_fish(tab)
}

test "taking hold of the thumb stops the rain, even before it's moved" {
  tab = open_page()
  tab.point_at("Time", 10.0, tab.bounding_box("Time").height / 2.0)
  tab.pointer_down()
  expect tab.is_visible("Play")
}

test "the water is still at both ends of the shower" {
  tab = open_page()
  tab.type("Time", each("0", "21060"))
  settle()
  colors = List.filled_by(20, i => tab.color_at(css("canvas"), 20.0 + 25.0 * F64(i), 150.0))
  expect colors.all(color => color == colors[0]) and colors[0].b > colors[0].r
}

test "the clock slows down for a picture, unless that's turned off" {
  tab = open_page()
  tab.click("Hold picture 1")
  tab.click("Play")
  wait(1s)
  expect reading(tab).starts_with("0.1")
  tab.click("Slow and light each picture")
  wait(1s)
  expect reading(tab).starts_with("1.1")
}

test "allowing fewer drops thins the shower, and holds a picture to show it" {
  tab = open_page()
  all = figures(tab)
  expect all[1] == "100%"
  tab.type("Drops allowed", "1")
  settle()
  expect figures(tab)[0] == "1" and figures(tab)[2] == "0.0"
  expect reading(tab) == "Lined up" and not shows_umbrella(tab)
  tab.type("Drops allowed", "700")
  settle()
  expect figures(tab)[0] == "700" and shows_umbrella(tab)
  tab.press_in("Drops allowed", "end")
  expect figures(tab) == all
}

test "with reduced motion, the page opens on a still picture" {
  tab = open_blank_tab()
  tab.set_reduced_motion(true)
  tab.visit("/")
  settle()
  expect tab.is_visible("Play") and reading(tab) == "Lined up" and shows_umbrella(tab)
}

test "the page fits a phone, both watching and sketching" {
  tab = open_page()
  tab.resize(340, 700)
  expect not tab.overflows_horizontally(css("html"))
  tab.click("Draw your own")
  expect not tab.overflows_horizontally(css("html"))
}

test "random clicking and typing never breaks the page" {
  set_time_limit(120s)
  open_page().run_random_steps(60)
}

test "the example in README.md goes as it says" {
  set_time_limit(120s)
  tab = open_page()
  for target in ["Draw your own", "Heart", "Make it rain"] { tab.click(target) }

  // This is the straight side that runs up and left from the heart's point.
  from = (8000, 8500)
  to = (5150, 5500)
  wait(3s)
  expect not shines(tab, from, to)
  wait(1600ms)
  expect shines(tab, from, to)
  wait(2s)
  expect not shines(tab, from, to)
  click_and_settle(tab, "Hold picture 1")
  expect reading(tab) == "Lined up"
    and figures(tab)[..2] == ["383", "100%"]
    and shines(tab, from, to)
  tab.type("Drops allowed", "100")
  expect figures(tab)[..2] == ["100", "100%"]
}
