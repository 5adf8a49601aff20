// Shows that following the best route from each hit gives the smoothest tour.

part of evenbeats

// What `Route.beats` compares.
spec data Rank { squares: Int, entry_step: Int, entry_hit: Int }

spec fn Rank.beats(self, rival: Rank, priority: Priority) -> Bool {
  if priority == :first_hit and @entry_step != rival.entry_step {
    return @entry_step < rival.entry_step
  }

  @squares < rival.squares
    or (@squares == rival.squares and @entry_step < rival.entry_step)
    or (@squares == rival.squares
      and @entry_step == rival.entry_step
      and @entry_hit > rival.entry_hit)
}

// The rank of going from a hit on `step` to one on `next_step`, and on from there with this rank.
spec fn Rank.preceded(self, hit: Int, step: Int, next_step: Int, restart: Int) -> Rank {
  Rank {
    squares: square(next_step - step) + @squares,
    entry_step: if step >= restart { step } else { @entry_step },
    entry_hit: if step >= restart { hit } else { @entry_hit },
  }
}

spec fn Route.rank(self) -> Rank {
  Rank { squares: @squares, entry_step: @entry.step, entry_hit: @entry.hit }
}

// The rank of a tour, from this hit on.
spec fn rank_from(tour: [Int], hit: Int, steps: Int, restart: Int) -> Rank {
  require 0 <= hit <= tour.size
  decreases tour.size - hit
  claim result.squares == squares_from(tour, hit, steps)

  if hit == tour.size {
    return Rank { squares: 0, entry_step: steps, entry_hit: hit }
  }

  rank_from(tour, hit + 1, steps, restart)
    .preceded(hit, tour[hit], step_of(tour, hit + 1, steps), restart)
}

spec fn is_never_earlier(choice: [Int], rival: [Int]) -> Bool {
  choice.size == rival.size and every hit, step in choice { step >= rival[hit] }
}

// The tour is one of the choices that are searched.
spec fn Search.covers(self, tour: [Int]) -> Bool { is_tour_within(tour, @lap, @due.size, @drift) }

// No rival has a better rank, and none with the same rank only moves hits later.
spec fn Search.is_smoothest(self, tour: [Int]) -> Bool {
  @covers(tour) and every rival: [Int] {
    if @covers(rival) { @holds_off(tour, rival) }
  }
}

spec fn Search.holds_off(self, tour: [Int], rival: [Int]) -> Bool {
  opaque

  rank = rank_from(tour, 0, @lap.size, @restart)
  rival_rank = rank_from(rival, 0, @lap.size, @restart)
  not rival_rank.beats(rank, @priority)
    and if rival_rank == rank and is_never_earlier(rival, tour) { rival == tour }
}

// Adding another distance to it won't overflow.
spec fn Route.is_small(self) -> Bool { @step <= max_steps and 0 <= @squares <= max_steps_squared }

spec fn are_in_order(routes: [Route]) -> Bool {
  every at, route in routes {
    route.step >= 0 and every earlier in 0..at { routes[earlier].step < route.step }
  }
}

// Each route is within a lap of this many steps, and its squares are limited by what's left of it.
spec fn fit_in(routes: [Route], steps: Int) -> Bool {
  every route in routes {
    route.step <= steps and 0 <= route.squares <= steps * (steps - route.step)
  }
}

// The rank of going on from this step by the route `rest`.
spec fn Stage.rank_by(self, step: Int, rest: Route) -> Rank {
  rest.rank().preceded(@hit, step, rest.step, @restart)
}

// The route goes on by the best of the onward routes from `first` to `last`, and the last of any
// that tie.
spec fn Stage.is_best_between(self, route: Route, first: Int, last: Int) -> Bool {
  0 <= first <= route.next <= last < @onward.size
    and @onward[route.next].step > route.step
    and route.rank() == @rank_by(route.step, @onward[route.next])
    and every at in first..last + 1 {
      if @onward[at].step > route.step {
        rival = @rank_by(route.step, @onward[at])
        route.rank().beats(rival, @priority) or (route.rank() == rival and at <= route.next)
      }
    }
}

spec fn Stage.is_best(self, route: Route) -> Bool { @is_best_between(route, 0, @onward.size - 1) }

// A Stage is one of the code's types, so a proof can only build one from what would fit in it.
spec fn Search.stage(self, hit: Int, onward: [Route]) -> Stage {
  require 0 <= hit < @due.size and onward.size <= max_steps

  Stage { hit, onward, restart: @restart, priority: @priority }
}

spec fn Search.allows(self, hit: Int, step: Int) -> Bool {
  0 <= step < @lap.size and @lap[step] == 0 and 0 <= step * @due.size - hit * @lap.size <= @drift
}

// These are the hit's best routes, from each step that has one.
spec fn Search.has_routes(self, routes: [Route], hit: Int, onward: [Route]) -> Bool {
  0 <= hit < @due.size
    and onward.size <= max_steps
    and are_in_order(routes)
    and fit_in(routes, @lap.size)
    and (every route in routes {
      @allows(hit, route.step) and @stage(hit, onward).is_best(route)
    })
    and every step in 0..@lap.size {
      if @allows(hit, step) and (any rest in onward { rest.step > step }) {
        any route in routes { route.step == step }
      }
    }
}

spec fn Search.is_done_from(self, routes: [List<Route>], first: Int) -> Bool {
  0 <= first <= @due.size
    and @due.size > 0
    and routes.size == @due.size + 1
    and routes[@due.size].size == 1
    and routes[@due.size][0].step == @lap.size
    and routes[@due.size][0].rank()
      == Rank { squares: 0, entry_step: @lap.size, entry_hit: @due.size }
    and every hit in first..@due.size { @has_routes(routes[hit], hit, routes[hit + 1]) }
}

// The path has the position of each of the tour's routes, and of the one after.
spec fn Search.leads_along(self, routes: [List<Route>], path: [Int], tour: [Int]) -> Bool {
  tour.size < routes.size
    and path.size == tour.size + 1
    and (every hit, at in path { 0 <= at < routes[hit].size })
    and routes[0][path[0]].step == 0
    and every hit, step in tour {
      routes[hit][path[hit]].step == step and routes[hit][path[hit]].next == path[hit + 1]
    }
}

spec fn position_of(routes: [Route], step: Int) -> Int {
  routes.find_where(route => route.step == step) else -1
}

// Each hit of any tour has a route that's at least as good as the rest of that tour.
proof fn routes_match_any_tour(search: Search, routes: [List<Route>], tour: [Int], hit: Int) {
  require search.is_done_from(routes, 0), 0 <= hit <= search.due.size
  require search.covers(tour)
  decreases search.due.size - hit

  spec steps = search.lap.size
  spec at = position_of(routes[hit], step_of(tour, hit, steps))
  claim 0 <= at < routes[hit].size and routes[hit][at].step == step_of(tour, hit, steps)
  claim not rank_from(tour, hit, steps, search.restart)
    .beats(routes[hit][at].rank(), search.priority)

  if hit < search.due.size {
    routes_match_any_tour(search, routes, tour, hit + 1)
    prove search.allows(hit, tour[hit])
    prove search.stage(hit, routes[hit + 1]).is_best(routes[hit][at])
  }
}

proof fn anchor_has_a_route(search: Search, routes: [List<Route>]) {
  require search.is_done_from(routes, 0), has_tour(search.lap, search.due.size, search.drift)
  claim routes[0].size > 0 and routes[0][0].step == 0

  prove every tour: [Int] {
    if search.covers(tour) { routes[0].size > 0 and routes[0][0].step == 0 }
  } by {
    routes_match_any_tour(search, routes, tour, 0)
  }
}

proof fn path_has_its_rank(
  search: Search,
  routes: [List<Route>],
  path: [Int],
  tour: [Int],
  hit: Int,
) {
  require search.is_done_from(routes, 0), search.leads_along(routes, path, tour)
  require tour.size == search.due.size, 0 <= hit <= tour.size
  decreases tour.size - hit

  spec steps = search.lap.size
  claim routes[hit][path[hit]].step == step_of(tour, hit, steps)
  claim routes[hit][path[hit]].rank() == rank_from(tour, hit, steps, search.restart)
  claim every later in hit + 1..tour.size { tour[hit] < tour[later] }
  claim if hit < tour.size { search.allows(hit, tour[hit]) }

  if hit < tour.size {
    path_has_its_rank(search, routes, path, tour, hit + 1)
    prove search.has_routes(routes[hit], hit, routes[hit + 1])
  }
}

// If a rival is level with the path at this hit, and only moves hits later, it stays on the path.
proof fn rival_stays_on_path(
  search: Search,
  routes: [List<Route>],
  path: [Int],
  tour: [Int],
  rival: [Int],
  hit: Int,
) {
  spec steps = search.lap.size

  require search.is_done_from(routes, 0), search.leads_along(routes, path, tour)
  require search.covers(rival), is_never_earlier(rival, tour)
  require 0 <= hit < tour.size, rival[hit] == tour[hit]
  require rank_from(rival, hit, steps, search.restart)
    == rank_from(tour, hit, steps, search.restart)
  decreases tour.size - hit

  claim every later in hit..tour.size { rival[later] == tour[later] }

  if hit + 1 < tour.size {
    path_has_its_rank(search, routes, path, tour, hit)
    routes_match_any_tour(search, routes, rival, hit + 1)
    onward = routes[hit + 1]
    route = routes[hit][path[hit]]
    at = position_of(onward, rival[hit + 1])

    // Going on as the rival does is at least as good, and the route takes the last of any that tie.
    stage = search.stage(hit, onward)
    prove stage.is_best(route) and onward[at].step > route.step

    // Past the restart, both have their next hit as their entry, so only their squares differ.
    prove if route.step >= search.restart {
      onward[at].entry.step == onward[at].step
        and rank_from(rival, hit + 1, steps, search.restart).entry_step == onward[at].step
    }

    prove not route.rank().beats(stage.rank_by(route.step, onward[at]), search.priority)

    // So the rival's next hit is no later than the path's, and it's never earlier.
    prove at <= route.next
    prove rival[hit + 1] == tour[hit + 1]
    rival_stays_on_path(search, routes, path, tour, rival, hit + 1)
  }
}

proof fn path_is_smoothest(search: Search, routes: [List<Route>], path: [Int], tour: [Int]) {
  require search.is_done_from(routes, 0), search.leads_along(routes, path, tour)
  require tour.size == search.due.size
  claim search.is_smoothest(tour)

  steps = search.lap.size
  prove every hit in 0..tour.size {
    search.allows(hit, tour[hit]) and every later in hit + 1..tour.size { tour[hit] < tour[later] }
  } by {
    path_has_its_rank(search, routes, path, tour, hit)
  }

  path_has_its_rank(search, routes, path, tour, 0)
  prove every rival: [Int] {
    if search.covers(rival) { search.holds_off(tour, rival) }
  } by {
    routes_match_any_tour(search, routes, rival, 0)
    if rank_from(rival, 0, steps, search.restart) == rank_from(tour, 0, steps, search.restart)
        and is_never_earlier(rival, tour) {
      rival_stays_on_path(search, routes, path, tour, rival, 0)
    }
  }
}
