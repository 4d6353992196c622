// Lemmas for orders.stet.
part of orders

proof fn numbers_stay(after: [Plan], before: [Plan]) {
  require are_revisions(after, before)
  claim stretch_count(after) == stretch_count(before)
  claim every i in 0..before.size { stretch_count(after[..i]) == stretch_count(before[..i]) }
}

// While no stretch has more than it will end up with, there's enough left for any of the orders.
proof fn is_affordable_on_the_way(order: Order, orders: [Order], now: [Plan], before: [Plan]) {
  require orders.has(order),
    orders.all_distinct(each => each.stretch),
    can_be_met(orders, before),
    are_revisions(now, before)
  require every i, plan in before {
    every j, stretch in plan.stretches {
      now[i].stretches[j].growth <= asked(stretch, number_of(i, j, before), orders)
    }
  }

  claim is_affordable(order, now)

  numbers_stay(now, before)
}
