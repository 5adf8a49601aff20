// Shows that a step's best route goes on between where those of an earlier and a later step do.

part of evenbeats

// A route that starts after the voice's own cycle does is its own entry.
spec fn have_entries(routes: [Route], restart: Int) -> Bool {
  every route in routes {
    if route.step >= restart { route.entry.step == route.step }
  }
}

spec fn are_rising(routes: [Route]) -> Bool {
  every at, route in routes {
    route.step >= 0 and every earlier in 0..at { routes[earlier].step < route.step }
  }
}

// Both lists are in order, and each of the routes has an onward one after it.
spec fn can_go_on(routes: [Route], onward: [Route], restart: Int) -> Bool {
  are_rising(routes)
    and are_rising(onward)
    and have_entries(onward, restart)
    and onward.size > 0
    and (every rest in onward { rest.is_small() })
    and every route in routes { route.step < onward[onward.size - 1].step }
}

spec fn have_same_steps(routes: [Route], others: [Route]) -> Bool {
  routes.size == others.size and every at, route in routes { route.step == others[at].step }
}

// From a hit on `step`, it's better to go on by this route than by its rival.
spec fn Route.serves_better(
  self,
  rival: Route,
  hit: Int,
  step: Int,
  restart: Int,
  priority: Priority,
) -> Bool {
  @rank()
    .preceded(hit, step, @step, restart)
    .beats(rival.rank().preceded(hit, step, rival.step, restart), priority)
}

// An earlier step can't prefer the later route while a later step prefers the earlier one.
proof fn routes_never_cross(
  step: Int,
  later_step: Int,
  rest: Route,
  later_rest: Route,
  hit: Int,
  restart: Int,
  priority: Priority,
) {
  require step < later_step < rest.step < later_rest.step, have_entries([rest, later_rest], restart)
  claim rest.serves_better(later_rest, hit, step, restart, priority)
    or later_rest.serves_better(rest, hit, later_step, restart, priority)

  // Two routes that cross have more squares than if they swapped their ends.
  prove square(rest.step - step) + square(later_rest.step - later_step)
    < square(later_rest.step - step) + square(rest.step - later_step)
}

// From this step, each onward route before `first` loses to that one, as each after `last` does.
spec fn is_bounded(
  step: Int,
  first: Int,
  last: Int,
  hit: Int,
  onward: [Route],
  restart: Int,
  priority: Priority,
) -> Bool {
  0 <= first <= last < onward.size
    and step < onward[last].step
    and (every at in 0..first {
      if step < onward[at].step {
        onward[first].serves_better(onward[at], hit, step, restart, priority)
      }
    })
    and every at in last + 1..onward.size {
      onward[last].serves_better(onward[at], hit, step, restart, priority)
    }
}

proof fn neighbors_bound_the_best(
  routes: [Route],
  at: Int,
  stride: Int,
  first: Int,
  last: Int,
  hit: Int,
  onward: [Route],
  restart: Int,
  priority: Priority,
) {
  require can_go_on(routes, onward, restart), 0 <= at < routes.size, stride > 0
  require if at >= stride {
    routes[at - stride].is_best_of(onward, 0, onward.size, hit, restart, priority)
      and first == routes[at - stride].next
  } else {
    first == 0
  }

  require if at + stride < routes.size {
    routes[at + stride].is_best_of(onward, 0, onward.size, hit, restart, priority)
      and last == routes[at + stride].next
  } else {
    last == onward.size - 1
  }

  claim is_bounded(routes[at].step, first, last, hit, onward, restart, priority)

  step = routes[at].step
  prove every earlier in 0..first {
    if step < onward[earlier].step {
      onward[first].serves_better(onward[earlier], hit, step, restart, priority)
    }
  } by {
    before = routes[at - stride].step
    routes_never_cross(before, step, onward[earlier], onward[first], hit, restart, priority)
  }

  prove every later in last + 1..onward.size {
    onward[last].serves_better(onward[later], hit, step, restart, priority)
  } by {
    after = routes[at + stride].step
    routes_never_cross(step, after, onward[last], onward[later], hit, restart, priority)
  }
}

proof fn best_between_is_best(
  route: Route,
  first: Int,
  last: Int,
  hit: Int,
  onward: [Route],
  restart: Int,
  priority: Priority,
) {
  require are_rising(onward), is_bounded(route.step, first, last, hit, onward, restart, priority)
  require route.is_best_of(onward, first, last + 1, hit, restart, priority)
  claim route.is_best_of(onward, 0, onward.size, hit, restart, priority)
}

// The routes a stride either side of this one were done in an earlier pass, and so was any that
// this pass skips.
proof fn strides_interleave(at: Int, stride: Int) {
  require stride > 0, at >= 0, (at + 1) % (2 * stride) == stride
  claim (at + stride + 1) % (2 * stride) == 0 and (at - stride + 1) % (2 * stride) == 0
  claim (at + 2 * stride + 1) % (2 * stride) == stride
  claim every skipped in at + 1..at + 2 * stride {
    if (skipped + 1) % stride == 0 { skipped == at + stride }
  }
}

proof fn routes_are_complete(
  search: Search,
  found: [Route],
  routes: [Route],
  hit: Int,
  onward: [Route],
) {
  spec steps = search.lap.size

  require are_in_order(onward, steps), are_rising(found), have_same_steps(routes, found)
  require every route in found { search.allows(hit, route.step) }
  require every step in 0..steps {
    if search.allows(hit, step) and (any rest in onward { rest.step > step }) {
      any route in found { route.step == step }
    }
  }

  require every route in routes {
    route.is_best_of(onward, 0, onward.size, hit, search.restart, search.priority)
  }

  claim search.has_routes(routes, hit, onward, steps)
}
