// How the painter changes its resolution.
import test_tabs { BrowserTab, css, wait }
import ./helpers { open_page, shines }

// Every frame seems to take this long to paint.
shared type FakeStopwatch { frame: Duration, elapsed: Duration = 0s }

FakeStopwatch is Stopwatch {
  fn micros(edit self) -> Int {
    @elapsed += @frame
    1000 * @elapsed.ms()
  }
}

with test_tabs, Stopwatch = FakeStopwatch { frame: 10ms }

// Early in the shower there are rings to move, and few enough to paint quickly.
fn open_in_light_rain() -> BrowserTab {
  tab = open_page()
  tab.type("Time", "1000")
  tab.click("Play")
  tab
}

// The canvas's width after each of some waits, which are so short that the rain moves on just once.
fn widths(tab: BrowserTab, waits: Size) -> List<Int> {
  List.filled_by(waits, _ => {
    wait(50ms)
    (tab.attribute(css("canvas"), "width") else "").to_int() else panic("the canvas has no width")
  })
}

test "slow frames make the water coarser, and quick ones make it finer again" {
  set_time_limit(120s)
  tab = open_in_light_rain()
  expect widths(tab, 2) == [640, 640]
  tab.resize(900, 700, pixel_ratio: 3.0)
  expect widths(tab, 6) == [768, 896, 1024, 1280, 1600, 1600]
  Stopwatch.frame = 23ms
  expect widths(tab, 8) == [1600, 1280, 1024, 896, 768, 640, 512, 512]
  Stopwatch.frame = 10ms
  expect widths(tab, 3) == [512, 640, 768]

  // From half of the budget to all of it, the size holds.
  for frame in [11ms, 22ms] {
    Stopwatch.frame = frame
    expect widths(tab, 3) == [896, 896, 896]
  }
}

test "once the water is still, the same picture is painted at its sharpest" {
  set_time_limit(120s)
  Stopwatch.frame = 50ms
  tab = open_in_light_rain()
  expect widths(tab, 2).last() == 512
  tab.resize(900, 700, pixel_ratio: 2.0)
  tab.click("Hold picture 1")
  expect widths(tab, 1) == [512] and shines(tab, (8000, 5200), (8000, 7600))
  expect widths(tab, 9).last() == 1280 and shines(tab, (8000, 5200), (8000, 7600))

  // The page remembers that it was slow.
  tab.click("Hold picture 2")
  expect widths(tab, 1) == [512]
}

test "the water follows the size of the screen, whether it's moving or still" {
  set_time_limit(120s)
  tab = open_in_light_rain()
  if each(true, false) { tab.click("Pause") }
  for (pixel_ratio, expected) in [(1.0, 640), (2.0, 1280), (0.5, 512)] {
    tab.resize(900, 700, pixel_ratio)
    expect widths(tab, 9).last() == expected
  }
}
