// What `grow` and `clear` do to a player's plans. This is given only that player's, so it can
// neither see nor change anyone else's.
part proofs/orders_lemmas

import ./numbering { Numbering, number_of, stretch_count }
import ./plan { BadAmount, Plan, Stretch, cell_cost }

// An order names a stretch by its number. Without an amount of growth, it asks for just enough to
// cover the stretch.
pub data Order { stretch: Int, growth: Size? = none }

pub type BadOrder =
  | named_twice(Int)
  | no_such_stretch(Int)
  | bad_amount(stretch: Int, reason: BadAmount)

pub spec fn are_revisions(after: [Plan], before: [Plan]) -> Bool {
  after.size == before.size and every index, plan in after { plan.is_revision_of(before[index]) }
}

pub fn cleared(take plans: List<Plan>) -> List<Plan> {
  claim are_revisions(result, old plans) and result.all(plan => plan.is_empty())

  for edit plan in plans { plan.clear() }
  plans
}

pub fn revised(take plans: List<Plan>, orders: [Order]) -> List<Plan> {
  // A stretch that's named gets what was asked for it, and any other keeps what it had.
  claim if succeeds { obeys(result, old plans, orders) }

  // Orders are taken exactly when they name each stretch once, are valid and can be paid for.
  claim succeeds == (orders.all_distinct(order => order.stretch) and can_be_met(orders, old plans))

  // A repeat is reported ahead of anything else that's wrong.
  claim if first_repeat(orders) is some(repeat) { fails :named_twice(number) and number == repeat }

  if first_repeat(orders) is some(number) { fail BadOrder.named_twice(number) }

  numbering = Numbering(plans)

  // The stretches are emptied first, so that one command can move growth from any to any other.
  for done, order in orders {
    invariant every i, plan in old plans {
      every j, stretch in plan.stretches {
        plans[i].stretches[j].growth
          == if is_named(number_of(i, j, old plans), orders[..done]) { 0 } else { stretch.growth }
      }
    }

    proof numbers_stay(plans, old plans)
    assign_one(edit plans, numbering, Order { ..order, growth: 0 })
  }

  for done, order in orders {
    invariant every each in orders[..done] { is_valid(each, old plans) }
    invariant every i, plan in old plans {
      every j, stretch in plan.stretches {
        number = number_of(i, j, old plans)
        plans[i].stretches[j].growth
          == if is_named(number, orders) and not is_named(number, orders[..done]) {
            0
          } else {
            asked(stretch, number, orders[..done])
          }
      }
    }

    proof numbers_stay(plans, old plans)
    proof if can_be_met(orders, old plans) {
      prove every i, plan in old plans {
        every j, stretch in plan.stretches {
          plans[i].stretches[j].growth <= asked(stretch, number_of(i, j, old plans), orders)
        }
      }

      is_affordable_on_the_way(order, orders, plans, old plans)
    }

    assign_one(edit plans, numbering, order)
  }

  plans
}

// The first number that comes a second time, reading from the left.
fn first_repeat(orders: [Order]) -> Int? {
  claim (result is none) == orders.all_distinct(order => order.stretch)

  var seen = Set<Int>()
  for order in orders {
    if not seen.add(order.stretch) { return order.stretch }
  }

  none
}

spec fn Order.amount(self, stretch: Stretch) -> Int {
  @growth else (stretch.cells.size * cell_cost)
}

spec fn is_named(number: Int, orders: [Order]) -> Bool {
  orders.any(order => order.stretch == number)
}

// The growth that a stretch should have after the orders.
spec fn asked(stretch: Stretch, number: Int, orders: [Order]) -> Int {
  claim result >= 0 and (is_named(number, orders) or result == stretch.growth)
  claim if orders.all_distinct(order => order.stretch) {
    every order in orders {
      if order.stretch == number { result == order.amount(stretch) }
    }
  }

  last = orders.last() else return stretch.growth
  if last.stretch == number {
    last.amount(stretch)
  } else {
    asked(stretch, number, orders[..orders.size - 1])
  }
}

spec fn obeys(after: [Plan], before: [Plan], orders: [Order]) -> Bool {
  are_revisions(after, before) and every i, plan in before {
    every j, stretch in plan.stretches {
      after[i].stretches[j].growth == asked(stretch, number_of(i, j, before), orders)
    }
  }
}

spec fn is_valid(order: Order, plans: [Plan]) -> Bool {
  1 <= order.stretch <= stretch_count(plans)
    and not (order.growth is some(growth) and 0 < growth < 6)
}

// What the plan at this index would spend after the orders.
spec fn cost(index: Int, plans: [Plan], orders: [Order]) -> Int {
  require 0 <= index < plans.size

  stretches = plans[index].stretches
  range_list(0, stretches.size).sum(j => asked(stretches[j], number_of(index, j, plans), orders))
}

spec fn can_be_met(orders: [Order], plans: [Plan]) -> Bool {
  orders.all(order => is_valid(order, plans)) and every index, plan in plans {
    cost(index, plans, orders) <= plan.colony.saved + plan.allowance
  }
}

spec fn is_affordable(order: Order, plans: [Plan]) -> Bool {
  every i, plan in plans {
    every j, stretch in plan.stretches {
      if number_of(i, j, plans) == order.stretch {
        plan.stretches.sum(each => each.growth) - stretch.growth + order.amount(stretch)
          <= plan.colony.saved + plan.allowance
      }
    }
  }
}

fn assign_one(edit plans: List<Plan>, numbering: Numbering, order: Order) {
  proved require numbering.is_of(plans)
  claim succeeds == (is_valid(order, old plans) and is_affordable(order, old plans))
  claim if succeeds { obeys(plans, old plans, [order]) }

  (plan, stretch) =
    numbering.locate(plans, order.stretch) else fail BadOrder.no_such_stretch(order.stretch)
  growth = order.growth else plans[plan].stretches[stretch].full_cost()
  plans[plan].assign(stretch, growth) catch reason {
    fail BadOrder.bad_amount(order.stretch, reason)
  }
}
