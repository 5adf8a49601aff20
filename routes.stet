// Finds the smoothest choice from one anchor, which is the one whose distances from each hit to the
// next have the least sum of squares. Steps and hits are counted from the anchor, as in drift.stet.

part of evenbeats

// The best way to go on from a hit on `step`, round to the anchor's next repeat.
data Route {
  step: Int,
  squares: i128,
  entry: Entry,
  next: Int,  // This is its position among the next hit's routes.
}

// A route's first hit after the voice's own cycle starts again, which is the voice's first hit.
data Entry { step: Int, hit: Int }

// Returns the smoothest of the choices that are anchored at the start of this lap and drift no more
// than `drift`. The voice's own cycle starts again on step `restart`. If the priority is the first
// hit, only the choices whose first hit is earliest compete.
fn smoothest(lap: [Int], due: [Int], drift: i128, restart: Int, priority: Priority) -> List<Int> {
  proved require is_delayed(due, 0, lap.size) and has_tour(lap, due.size, drift)
  proved require 0 <= drift <= 1 << 96 and 0 < restart <= lap.size
  claim is_smoothest(result, lap, due.size, drift, restart, priority)

  hits = due.size
  var routes = List.filled(hits + 1, List<Route>())
  routes[hits] = [
    Route { step: lap.size, squares: 0, entry: Entry { step: lap.size, hit: hits }, next: 0 },
  ]

  spec search = Search { lap, hits, drift, restart, priority }
  for hit in reverse 0..hits {
    // Each later hit has its best route from every step that it could be on.
    invariant search.is_done_from(routes, hit)

    routes[hit] = routes_from(hit, routes[hit + 1], lap, due, drift, restart, priority)
  }

  // The anchor is on step 0, so it's the first of hit 0's routes.
  proof anchor_has_a_route(search, routes)
  var tour = List<Int>(), at = 0
  spec var path: [Int] = [0]
  for hit in 0..hits {
    invariant tour.size == hit and search.leads_along(routes, path, tour) and path[hit] == at

    route = routes[hit][at]
    tour.push(route.step)
    at = route.next
    spec path = path + [at]
  }

  proof path_is_smoothest(search, routes, path, tour)
  tour
}

// Returns a route from each step that this hit could be on, in order, given the next hit's routes.
fn routes_from(
  hit: Int,
  onward: [Route],
  lap: [Int],
  due: [Int],
  drift: i128,
  restart: Int,
  priority: Priority,
) -> List<Route> {
  spec search = Search { lap, hits: due.size, drift, restart, priority }

  proved require is_delayed(due, 0, lap.size) and 0 <= hit < due.size and 0 <= drift <= 1 << 96
  proved require are_in_order(onward, lap.size) and have_entries(onward, restart)
  claim search.has_routes(result, hit, onward, lap.size)

  if onward.is_empty() { return [] }
  last = onward.size - 1
  latest = Int(min((i128(hit) * lap.size + drift) / due.size, onward[last].step - 1))
  prove every step in 0..onward[last].step {
    search.allows(hit, step) == (due[hit] <= step <= latest and lap[step] == 0)
  }

  var routes = List<Route>()
  for step in due[hit]..latest + 1 {
    if lap[step] == 0 { routes.push(route_by(last, hit, step, onward, restart)) }
  }

  spec found = routes
  improve_routes(edit routes, hit, onward, restart, priority)
  proof routes_are_complete(search, found, routes, hit, onward)
  routes
}

// Replaces each route with the best one from its step. The best route from a later step never goes
// on by an earlier one. So two that are known leave little to try for the one halfway between them,
// and each halving of the stride goes through the onward routes just once.
fn improve_routes(
  edit routes: List<Route>,
  hit: Int,
  onward: [Route],
  restart: Int,
  priority: Priority,
) {
  proved require can_go_on(routes, onward, restart)
  claim have_same_steps(routes, old routes)
  claim every route in routes {
    route.is_best_of(onward, 0, onward.size, hit, restart, priority)
  }

  for level in reverse 0..routes.size.bit_width() {
    // Counting from 1, the routes at the multiples of the last stride are done.
    invariant every at, route in routes {
      if (at + 1) % (1 << level) == 0 {
        route.is_best_of(onward, 0, onward.size, hit, restart, priority)
      }
    }

    stride = 1 << level
    var at = stride - 1
    while at < routes.size {
      decreases routes.size - at
      invariant every done, route in routes {
        if (done + 1) % (2 * stride) == 0 or (done < at and (done + 1) % stride == 0) {
          route.is_best_of(onward, 0, onward.size, hit, restart, priority)
        }
      }

      proof strides_interleave(at, stride)
      first = if at >= stride { routes[at - stride].next } else { 0 }
      last = if at + stride < routes.size { routes[at + stride].next } else { onward.size - 1 }
      proof neighbors_bound_the_best(
        routes, at, stride, first, last, hit, onward, restart, priority,
      )
      route = best_route(first, last, hit, routes[at].step, onward, restart, priority)
      proof best_between_is_best(route, first, last, hit, onward, restart, priority)
      routes[at] = route
      at += 2 * stride
    }
  }
}

// Returns the best route from this hit on this step, of those that go on by one of the onward
// routes from `first` to `last`.
fn best_route(
  first: Int,
  last: Int,
  hit: Int,
  step: Int,
  onward: [Route],
  restart: Int,
  priority: Priority,
) -> Route {
  proved require 0 <= first <= last < onward.size and 0 <= step < onward[last].step
  proved require every rest in onward { rest.is_small() }
  claim result.step == step and result.is_best_of(onward, first, last + 1, hit, restart, priority)

  var best = route_by(last, hit, step, onward, restart)
  for next in reverse first..last {
    if onward[next].step <= step { continue }

    // If nothing else tells two routes apart, the one whose next hit is later wins.
    route = route_by(next, hit, step, onward, restart)
    if route.beats(best, priority) { best = route }
  }

  best
}

// Returns the route from this hit on this step that goes on by the onward route at `next`.
fn route_by(next: Int, hit: Int, step: Int, onward: [Route], restart: Int) -> Route {
  proved require 0 <= next < onward.size
    and 0 <= step < onward[next].step
    and onward[next].is_small()

  rest = onward[next]
  distance = rest.step - step
  entry = if step >= restart { Entry { step, hit } } else { rest.entry }
  Route { step, squares: i128(distance) * distance + rest.squares, entry, next }
}

// Between equally smooth routes, the voice's first hit should be early, and the rest late. The more
// hits there are between the anchor and that first hit, the fewer follow it, and the later they
// are.
fn Route.beats(self, rival: Route, priority: Priority) -> Bool {
  if priority == :first_hit and @entry.step != rival.entry.step {
    return @entry.step < rival.entry.step
  }

  if @squares != rival.squares { return @squares < rival.squares }
  if @entry.step != rival.entry.step { return @entry.step < rival.entry.step }
  @entry.hit > rival.entry.hit
}
