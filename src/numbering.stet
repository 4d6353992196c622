// The numbers by which a player knows their stretches. They run from 1, through the player's plans
// in order. Whatever shows a number or reads one gets it here, so they all agree.
import ./plan { Plan, Stretch }

// `firsts` has the number at which each plan's stretches begin.
pub type Numbering { firsts: List<Int> }

pub fn Numbering.new(plans: [Plan]) -> Numbering {
  claim result.is_of(plans)

  var firsts = List<Int>(), next = 1
  firsts.reserve(plans.size)
  for plan in plans {
    firsts.push(next)
    next += plan.stretches.size
  }

  Numbering { firsts }
}

// The number of a plan's stretch, given the index of each.
pub fn Numbering.number(self, plan: Size, stretch: Size) -> Int {
  claim every plans: List<Plan> {
    if @is_of(plans) {
      plan < plans.size and result == number_of(plan, stretch, plans)
    }
  }

  @firsts[plan] + stretch
}

// Finds the plan that has the stretch with this number, and the stretch's index in it.
pub fn Numbering.locate(self, plans: [Plan], number: Int) -> (Size, Size)? {
  proved require @is_of(plans)
  claim (result is not none) == (1 <= number <= stretch_count(plans))
  claim if result is some((i, j)) { i < plans.size and j < plans[i].stretches.size }
  claim every i, plan in plans {
    every j in 0..plan.stretches.size {
      (number_of(i, j, plans) == number)
        == (result is some(found) and found.0 == i and found.1 == j)
    }
  }

  for index, plan in plans {
    first = @firsts[index]
    if first <= number < first + plan.stretches.size { return (index, number - first) }
  }

  none
}

pub data Numbered { number: Int, stretch: read Stretch }

// All of the plans' stretches, from the lowest number up.
pub fn numbered_stretches(plans: [Plan]) -> List<Numbered> {
  numbering = Numbering(plans)
  var all = List<Numbered>()
  for i, plan in plans {
    for j, stretch in plan.stretches {
      all.push(Numbered { number: numbering.number(i, j), stretch })
    }
  }

  all
}

// ## Words for claims

pub spec fn stretch_count(plans: [Plan]) -> Int { plans.sum(plan => plan.stretches.size) }

// The number that a plan's stretch should have, given the index of each.
pub spec fn number_of(plan: Int, stretch: Int, plans: [Plan]) -> Int {
  require 0 <= plan < plans.size

  stretch_count(plans[..plan]) + stretch + 1
}

pub spec fn Numbering.is_of(self, plans: [Plan]) -> Bool {
  @firsts.size == plans.size and every i in 0..plans.size { @firsts[i] == number_of(i, 0, plans) }
}
