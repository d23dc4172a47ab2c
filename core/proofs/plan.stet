// The terms for saying which squares a plan's steps may use.

part of plan

spec fn Step.may_use(self, square: Int) -> Bool {
  @region is some(region)
    and region.word == square / 64
    and ((region.squares >> (square % 64)) & 1) != 0
}

// Whether every step's region lies inside its own group's set.
pub spec fn keep_to(steps: [Step], sets: [List<u64>]) -> Bool {
  every step in steps {
    step.group < sets.size
      and if step.region is some(region) { is_inside(region, sets[step.group]) }
  }
}

spec fn is_inside(region: Region, set: [u64]) -> Bool {
  region.word < set.size and (region.squares & ~set[region.word]) == 0
}

spec fn have_same_places(steps: [Step], others: [Step]) -> Bool {
  steps.size == others.size and every at, step in steps {
    step.group == others[at].group and step.region == others[at].region
  }
}
