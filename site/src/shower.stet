// The drops that really fall, which are the best of a plan's, up to the number that's allowed.
// A shower keeps them together with their figures and their light.
import ./coverage { Coverage, coverages, measures }
import ./exposure { Exposure }
import ./planner { Plan }
import ./ration { due_picks, is_sharp }
import ./rings { Drop, Ring }

// The most drops that may fall.
pub type Limit = Size where it >= 1

// `sharp_need` is how many drops the sharp pictures get with no limit.
pub type Shower {
  pub readonly allowed: Size,
  pub readonly sharp_need: Size,
  pub readonly drops: List<Drop>,
  pub readonly pictures: List<Coverage>,
  pub readonly exposure: Exposure,
  is_coarse: Bool,
}
  claim @drops.size <= @allowed

// `sharp` has the numbers of the pictures that are kept sharp.
pub fn Shower.new(plan: Plan, allowed: Size, sharp: [Int] = []) -> Shower {
  spec due = due_picks(plan.picks, allowed, sharp)

  claim result.allowed == allowed and result.drops.size == min(allowed, plan.picks.size)
  claim result.drops == due.map(pick => pick.drop)
  claim result.is_coarse == plan.is_coarse
  claim result.sharp_need == plan.picks.count(pick => is_sharp(pick, sharp))

  // With no limit, or with nothing kept sharp, the drops are just the plan's first.
  claim if sharp.is_empty() or allowed >= plan.picks.size {
    every i, drop in result.drops { drop == plan.picks[i].drop }
  }

  // The figures are about the drops that fall, and not the ones that were left out.
  claim result.pictures.size == plan.mark_counts.size
  claim every picture, coverage in result.pictures {
    measures(coverage, picture, due, plan.mark_counts)
  }

  sharp_need = plan.picks.count(pick => is_sharp(pick, sharp))
  falling = ration.share_out(plan.picks, allowed, sharp, sharp_need)
  Shower {
    allowed,
    sharp_need,
    drops: falling.map(pick => pick.drop),
    pictures: coverages(falling, plan.mark_counts),
    exposure: Exposure(plan, allowed, sharp, sharp_need),
    is_coarse: plan.is_coarse,
  }
}

// These are the rings that the plan's allowed drops make at this time, and there are no more of
// them than the limit.
pub spec fn are_due(shown: [Ring], plan: Plan, limit: Size?, sharp: [Int], time: Int) -> Bool {
  allowed = limit else plan.picks.size
  shown.size <= min(allowed, plan.picks.size)
    and if rings.rings_at(
      due_picks(plan.picks, allowed, sharp).map(pick => pick.drop),
      time,
    ) returns due {
      shown == due
    }
}

pub fn Shower.overall(self) -> Coverage {
  Coverage {
    drops: @drops.size,
    marks: @pictures.sum(picture => Int(picture.marks)),
    touched: @pictures.sum(picture => Int(picture.touched)),
    layers: @pictures.sum(picture => picture.layers),
  }
}

// The share of the line that has a ring on it. Marks that are spread out can't tell us that, since
// the drops are aimed at them, and miss the line between.
pub fn Shower.percent_drawn(self) -> Int? {
  claim (result is none) == @is_coarse

  if @is_coarse { none } else { @overall().percent() }
}
