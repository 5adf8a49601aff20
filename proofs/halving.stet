// Shows that a step's best route goes on between where those of an earlier and a later step do.

part of evenbeats

// A route that starts after the voice's own cycle does is its own entry.
spec fn have_entries(routes: [Route], restart: Int) -> Bool {
  every route in routes {
    if route.step >= restart { route.entry.step == route.step }
  }
}

// Both lists are in order, and each of the routes has an onward one after it.
spec fn Stage.can_go_on(self, routes: [Route]) -> Bool {
  are_in_order(routes)
    and are_in_order(@onward)
    and have_entries(@onward, @restart)
    and @onward.size > 0
    and (every rest in @onward { rest.is_small() })
    and every route in routes { route.step < @onward[@onward.size - 1].step }
}

spec fn have_same_steps(routes: [Route], others: [Route]) -> Bool {
  routes.size == others.size and every at, route in routes { route.step == others[at].step }
}

// From this step, it's better to go on by `rest` than by its rival.
spec fn Stage.prefers(self, step: Int, rest: Route, rival: Route) -> Bool {
  @rank_by(step, rest).beats(@rank_by(step, rival), @priority)
}

// An earlier step can't prefer the later route while a later step prefers the earlier one.
proof fn routes_never_cross(
  stage: Stage,
  step: Int,
  later_step: Int,
  rest: Route,
  later_rest: Route,
) {
  require step < later_step < rest.step < later_rest.step
  require have_entries([rest, later_rest], stage.restart)
  claim stage.prefers(step, rest, later_rest) or stage.prefers(later_step, later_rest, rest)

  // Two routes that cross have more squares than if they swapped their ends.
  prove square(rest.step - step) + square(later_rest.step - later_step)
    < square(later_rest.step - step) + square(rest.step - later_step)
}

// From this step, each onward route before `first` loses to that one, as each after `last` does.
spec fn Stage.is_bounded(self, step: Int, first: Int, last: Int) -> Bool {
  0 <= first <= last < @onward.size
    and step < @onward[last].step
    and (every at in 0..first {
      if step < @onward[at].step { @prefers(step, @onward[first], @onward[at]) }
    })
    and every at in last + 1..@onward.size { @prefers(step, @onward[last], @onward[at]) }
}

proof fn neighbors_bound_the_best(stage: Stage, routes: [Route], at: Int, stride: Int) {
  require stage.can_go_on(routes), 0 <= at < routes.size, stride > 0
  require if at >= stride { stage.is_best(routes[at - stride]) }
  require if at + stride < routes.size { stage.is_best(routes[at + stride]) }

  spec onward = stage.onward
  spec first = if at >= stride { routes[at - stride].next } else { 0 }
  spec last = if at + stride < routes.size { routes[at + stride].next } else { onward.size - 1 }
  claim stage.is_bounded(routes[at].step, first, last)

  step = routes[at].step
  prove every earlier in 0..first {
    if step < onward[earlier].step { stage.prefers(step, onward[first], onward[earlier]) }
  } by {
    routes_never_cross(stage, routes[at - stride].step, step, onward[earlier], onward[first])
  }

  prove every later in last + 1..onward.size {
    stage.prefers(step, onward[last], onward[later])
  } by {
    routes_never_cross(stage, step, routes[at + stride].step, onward[last], onward[later])
  }
}

proof fn best_between_is_best(stage: Stage, route: Route, first: Int, last: Int) {
  require are_in_order(stage.onward), stage.is_bounded(route.step, first, last)
  require stage.is_best_between(route, first, last)
  claim stage.is_best(route)
}

// The routes a stride either side of this one were done in an earlier pass, and so was any that
// this pass skips.
proof fn strides_interleave(at: Int, stride: Int) {
  require stride > 0, at >= 0, (at + 1) % (2 * stride) == stride
  claim (at + stride + 1) % (2 * stride) == 0 and (at - stride + 1) % (2 * stride) == 0
  claim (at + 2 * stride + 1) % (2 * stride) == stride
  claim every skipped in at + 1..at + 2 * stride {
    if (skipped + 1) % stride == 0 { skipped == at + stride }
  }
}

proof fn routes_are_complete(
  search: Search,
  found: [Route],
  routes: [Route],
  hit: Int,
  onward: [Route],
) {
  spec steps = search.lap.size

  require 0 <= hit < search.due.size, onward.size <= max_steps
  require are_in_order(onward), fit_in(onward, steps)
  require are_in_order(found), have_same_steps(routes, found)
  require every route in found { search.allows(hit, route.step) }
  require every step in 0..steps {
    if search.allows(hit, step) and (any rest in onward { rest.step > step }) {
      any route in found { route.step == step }
    }
  }

  require every route in routes { search.stage(hit, onward).is_best(route) }

  claim search.has_routes(routes, hit, onward)
}
