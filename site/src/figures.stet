// Ready-made drawings, for anyone who'd rather not sketch.
import ./outline { Placement }
import ./pond { Sketch }

pub table Figure | label: Str {
  heart          | "Heart"
  umbrella       | "Umbrella"
  fish           | "Fish"
  star           | "Star"
}

// Each is drawn on a grid of 32 by 20, which fills the pond.
table outline_of(figure: Figure) -> Str {
  :heart    => "16,17 10.3,11 ~8.2,8.6 9,5.9 ~10.1,3.3 12.7,3.5 ~15.2,3.8 16,6.5 ~16.8,3.8 19.3,3.5 ~21.9,3.3 23,5.9 ~23.8,8.6 21.7,11 16,17"
  :umbrella => "8,10 ~8.6,3.5 16,3.5 ~23.4,3.5 24,10 ~21.3,7.6 18.7,10 ~16,7.6 13.3,10 ~10.7,7.6 8,10 | 16,9 16,15.5 ~16,17.3 14.3,17.3 ~12.6,17.3 12.6,15.5 | 16,3.5 16,2.3"
  :fish     => "6,10 ~8.5,5 13.5,5 ~18,5 25.5,14 25.5,6 ~18,15 13.5,15 ~8.5,15 6,10 | 12.5,7 ~14.5,10 12.5,13 | 9.8,8.5 ~9.2,8.5 9.2,9.1 ~9.2,9.7 9.8,9.7 ~10.4,9.7 10.4,9.1 ~10.4,8.5 9.8,8.5"
  :star     => "16,2.5 17.9,7.9 23.6,8 19.1,11.5 20.7,17 16,13.7 11.3,17 12.9,11.5 8.4,8 14.1,7.9 16,2.5"
}

pub fn Figure.sketch(self) -> Sketch {
  outline.trace(outline_of(self), Placement { left: 0.0, top: 0.0, scale: 500.0 })
}

test "every figure is in the middle of the pond" {
  for point in each(Figure.all).sketch().flat_map(stroke => stroke) {
    expect 2000 < point.x < 14_000 and 1000 < point.y < 9000
  }
}
