part of search

// The city can really get to each place that the search has, keeping every rule on the way.
proof fn each_place_ends_a_route(journey: Journey, history: [Region], step: Int, pixel: Pixel) {
  require is_connected(journey, history), 0 <= step < history.size
  require covers(history[step].runs, pixel)

  claim journey.can_be_at(step, pixel)

  prove leads_back(journey, history, step, history[step])

  if step == 0 {
    route_shows_the_way(journey, [pixel])
    return
  }

  prove every from: Pixel {
    if covers(history[step - 1].runs, from) and journey.can_move(from, pixel) {
      journey.can_be_at(step, pixel)
    }
  } by {
    each_place_ends_a_route(journey, history, step - 1, from)
    prove every route: List<Pixel> {
      if journey.allows(route) and route.size == step and route[step - 1] == from {
        journey.can_be_at(step, pixel)
      }
    } by {
      route_shows_the_way(journey, route + [pixel])
    }
  }
}

proof fn route_shows_the_way(journey: Journey, route: [Pixel]) {
  require journey.allows(route)

  claim journey.can_be_at(route.size - 1, route[route.size - 1])
}
