// Finds the smoothest choice from one anchor, which is the one whose distances from each hit to the
// next have the least sum of squares. Steps and hits are counted from the anchor, as in drift.stet.

part of evenbeats

// A search among the choices that are anchored at the start of this lap, and drift no more than
// `drift`.
data Search {
  lap: [Int],
  due: [Int],
  drift: i128,
  restart: Int,  // The voice's own cycle starts again on this step.
  priority: Priority,
}

// The part of a search that finds one hit's routes, given the next hit's, which are `onward`.
data Stage { hit: Int, onward: [Route], restart: Int, priority: Priority }

// The best way to go on from a hit on `step`, round to the anchor's next repeat.
data Route {
  step: Int,
  squares: i128,
  entry: Entry,
  next: Int,  // This is its position among the next hit's routes.
}

// A route's first hit after the voice's own cycle starts again, which is the voice's first hit.
data Entry { step: Int, hit: Int }

// Returns the smoothest of the choices. If the priority is the first hit, only those whose first
// hit is earliest compete.
fn Search.smoothest(self) -> List<Int> {
  proved require is_delayed(@due, 0, @lap.size) and has_tour(@lap, @due.size, @drift)
  proved require 0 <= @drift <= max_steps_squared and 0 < @restart <= @lap.size
  claim @is_smoothest(result)

  hits = @due.size
  var routes = List.filled(hits + 1, List<Route>())
  routes[hits] = [
    Route { step: @lap.size, squares: 0, entry: Entry { step: @lap.size, hit: hits }, next: 0 },
  ]

  for hit in reverse 0..hits {
    // Each later hit has its best route from every step that it could be on.
    invariant @is_done_from(routes, hit)

    routes[hit] = @routes_from(hit, routes[hit + 1])
  }

  // The anchor is on step 0, so it's the first of hit 0's routes.
  proof anchor_has_a_route(self, routes)
  var tour = List<Int>(), at = 0
  spec var path: [Int] = [0]
  for hit in 0..hits {
    invariant tour.size == hit and @leads_along(routes, path, tour) and path[hit] == at

    route = routes[hit][at]
    tour.push(route.step)
    at = route.next
    spec path = path + [at]
  }

  proof path_is_smoothest(self, routes, path, tour)
  tour
}

// Returns a route from each step that this hit could be on, in order, given the next hit's routes.
fn Search.routes_from(self, hit: Int, onward: [Route]) -> List<Route> {
  proved require is_delayed(@due, 0, @lap.size)
    and 0 <= hit < @due.size
    and 0 <= @drift <= max_steps_squared
  proved require are_in_order(onward) and fit_in(onward, @lap.size)
  proved require have_entries(onward, @restart)
  claim @has_routes(result, hit, onward)

  if onward.is_empty() { return [] }
  last = onward.size - 1
  latest = Int(min((i128(hit) * @lap.size + @drift) / @due.size, onward[last].step - 1))
  prove every step in 0..onward[last].step {
    @allows(hit, step) == (@due[hit] <= step <= latest and @lap[step] == 0)
  }

  stage = Stage { hit, onward, restart: @restart, priority: @priority }
  var routes = List<Route>()
  for step in @due[hit]..latest + 1 {
    if @lap[step] == 0 { routes.push(stage.route_by(step, last)) }
  }

  spec found = routes
  stage.improve(edit routes)
  proof routes_are_complete(self, found, routes, hit, onward)
  routes
}

// Replaces each route with the best one from its step. The best route from a later step never goes
// on by an earlier one. So two that are known leave little to try for the one halfway between them,
// and each halving of the stride goes through the onward routes just once.
fn Stage.improve(self, edit routes: List<Route>) {
  proved require @can_go_on(routes)
  claim have_same_steps(routes, old routes)
  claim every route in routes { @is_best(route) }

  for level in reverse 0..routes.size.bit_width() {
    // Counting from 1, the routes at the multiples of the last stride are done.
    invariant every at, route in routes {
      if (at + 1) % (1 << level) == 0 { @is_best(route) }
    }

    stride = 1 << level
    var at = stride - 1
    while at < routes.size {
      decreases routes.size - at
      invariant every done, route in routes {
        if (done + 1) % (2 * stride) == 0 or (done < at and (done + 1) % stride == 0) {
          @is_best(route)
        }
      }

      proof strides_interleave(at, stride)
      first = if at >= stride { routes[at - stride].next } else { 0 }
      last = if at + stride < routes.size { routes[at + stride].next } else { @onward.size - 1 }
      proof neighbors_bound_the_best(self, routes, at, stride)
      route = @best_between(routes[at].step, first, last)
      proof best_between_is_best(self, route, first, last)
      routes[at] = route
      at += 2 * stride
    }
  }
}

// Returns the best route from this step, of those that go on by one of the onward routes from
// `first` to `last`.
fn Stage.best_between(self, step: Int, first: Int, last: Int) -> Route {
  proved require 0 <= first <= last < @onward.size and 0 <= step < @onward[last].step
  proved require every rest in @onward { rest.is_small() }
  claim result.step == step and @is_best_between(result, first, last)

  var best = @route_by(step, last)
  for next in reverse first..last {
    if @onward[next].step <= step { continue }

    // If nothing else tells two routes apart, the one whose next hit is later wins.
    route = @route_by(step, next)
    if route.beats(best, @priority) { best = route }
  }

  best
}

// Returns the route from this step that goes on by the onward route at `next`.
fn Stage.route_by(self, step: Int, next: Int) -> Route {
  proved require 0 <= next < @onward.size
    and 0 <= step < @onward[next].step
    and @onward[next].is_small()

  rest = @onward[next]
  distance = rest.step - step
  entry = if step >= @restart { Entry { step, hit: @hit } } else { rest.entry }
  Route { step, squares: i128(distance) * distance + rest.squares, entry, next }
}

// Between equally smooth routes, the voice's first hit should be early, and the rest late. The more
// hits there are between the anchor and that first hit, the fewer follow it, and the later they
// are.
fn Route.beats(self, rival: Route, priority: Priority) -> Bool {
  if priority == :first_hit and @entry.step != rival.entry.step {
    return @entry.step < rival.entry.step
  }

  if @squares != rival.squares { return @squares < rival.squares }
  if @entry.step != rival.entry.step { return @entry.step < rival.entry.step }
  @entry.hit > rival.entry.hit
}
