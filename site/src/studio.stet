// The drawings that the rain is to make.
import ./figures { Figure }
import ./lettering
import ./pond { Sketch }

const sample: List<Sketch> = [
  Figure.umbrella.sketch(), lettering.write("rain"), Figure.fish.sketch(),
]

pub var sketches = sample
