// What `grow` and `clear` do to a player's plans. This is given only that player's, so it can
// neither see nor change anyone else's.
import ./plan { BadAmount, Plan }

// A player's stretches are numbered from 1, in the order of their plans. An order without an amount
// of growth asks for just enough to cover its stretch.
pub data Order { stretch: Int, growth: Size? = none }

pub type BadOrder = no_such_stretch(Int) | bad_amount(stretch: Int, reason: BadAmount)

pub spec fn are_revisions(after: [Plan], before: [Plan]) -> Bool {
  after.size == before.size and every index, plan in after { plan.is_revision_of(before[index]) }
}

pub fn cleared(take plans: List<Plan>) -> List<Plan> {
  claim are_revisions(result, old plans) and result.all(plan => plan.is_empty())

  for edit plan in plans { plan.clear() }
  plans
}

pub fn revised(take plans: List<Plan>, orders: [Order]) -> List<Plan> {
  claim if succeeds { are_revisions(result, old plans) }

  // The stretches are emptied first, so that one command can move growth from any to any other.
  for order in orders { assign_one(edit plans, Order { ..order, growth: 0 }) }
  for order in orders { assign_one(edit plans, order) }
  plans
}

fn assign_one(edit plans: List<Plan>, order: Order) {
  claim are_revisions(plans, old plans)

  (plan, stretch) = locate(plans, order.stretch) else fail BadOrder.no_such_stretch(order.stretch)
  growth = order.growth else plans[plan].stretches[stretch].full_cost()
  plans[plan].assign(stretch, growth) catch reason {
    fail BadOrder.bad_amount(order.stretch, reason)
  }
}

// Finds the plan that has the stretch with this number, and the stretch's index in it.
fn locate(plans: [Plan], number: Int) -> (Size, Size)? {
  var first = 1
  for index, plan in plans {
    if first <= number < first + plan.stretches.size { return (index, number - first) }
    first += plan.stretches.size
  }

  none
}
