// Finds the smoothest choice from one anchor, which is the one whose distances from each hit to the
// next have the least sum of squares. Steps and hits are counted from the anchor, as in drift.stet.

part of evenbeats

// The best way to go on from a hit on `step`, round to the anchor's next repeat.
data Route {
  step: Int,
  squares: i128,
  entry: Entry,
  next: Int,  // This is its position among the next hit's routes.
}

// A route's first hit after the voice's own cycle starts again, which is the voice's first hit.
data Entry { step: Int, hit: Int }

// Returns the smoothest of the choices that are anchored at the start of this lap and drift no more
// than `drift`. There has to be one. The voice's own cycle starts again on step `restart`.
fn smoothest(lap: [Int], due: [Int], drift: i128, restart: Int) -> List<Int> {
  hits = due.size
  var routes = List.filled(hits + 1, List<Route>())
  routes[hits] = [
    Route { step: lap.size, squares: 0, entry: Entry { step: lap.size, hit: hits }, next: 0 },
  ]

  for hit in reverse 0..hits {
    latest = Int(min((i128(hit) * lap.size + drift) / hits, lap.size - 1))
    var found = List<Route>()
    for step in due[hit]..latest + 1 {
      if lap[step] == 0 and best_route(hit, step, routes[hit + 1], restart) is some(route) {
        found.push(route)
      }
    }

    routes[hit] = found
  }

  // The anchor is on step 0, so it's the first of hit 0's routes.
  var choice = List<Int>(), at = 0
  for hit in 0..hits {
    choice.push(routes[hit][at].step)
    at = routes[hit][at].next
  }

  choice
}

// Returns the best route from this hit on this step, or none if the next hit can't come after it.
fn best_route(hit: Int, step: Int, onward: [Route], restart: Int) -> Route? {
  var best: Route? = none
  for next, rest in onward {
    if rest.step <= step { continue }
    distance = i128(rest.step - step)
    entry = if step >= restart { Entry { step, hit } } else { rest.entry }
    route = Route { step, squares: distance * distance + rest.squares, entry, next }

    // If nothing else tells two routes apart, the one whose next hit is later wins.
    if best is not some(rival) or not rival.beats(route) { best = route }
  }

  best
}

// Between equally smooth routes, the voice's first hit should be early, and the rest late. The more
// hits there are between the anchor and that first hit, the fewer follow it, and the later they
// are.
fn Route.beats(self, rival: Route) -> Bool {
  (@squares, @entry.step, -@entry.hit) < (rival.squares, rival.entry.step, -rival.entry.hit)
}
