// Why the routes let through nothing but trails that start and end as they should.
part of route

pub spec fn Route.is_exact(self, request: Request) -> Bool {
  if request.is_symmetric {
    return is_exact_half(request, self) and (request.shape is :open or request.length > 0)
  }

  match request.shape {
    :open => is_end_to_end(request, self)
    :closed => is_exact_lap(request, self)
  }
}

spec fn is_end_to_end(request: Request, route: Route) -> Bool {
  route.start is :edge
    and route.end is :edge
    and not route.is_mirrored
    and if not request.is_symmetric {
      (every at in route.first.low..=route.first.high {
        rules.is_within(at, request.start_gap else request.gaps)
          and every stop in request.required { at <= stop }
      })
        and (every at in route.last.low..=route.last.high {
          rules.is_within(flipped(request, at), request.end_gap else request.gaps)
            and every stop in request.required { stop <= at }
        })
    }
}

spec fn is_exact_lap(request: Request, route: Route) -> Bool {
  at = route.first.low
  0 <= at < request.length and is_lap(request, route, at) and route.is_sound()
}

spec fn is_exact_half(request: Request, route: Route) -> Bool {
  route.is_mirrored
    and (route.start is :edge) == (request.shape is :open)
    and route.end is not :edge
    and if request.is_symmetric {
      (every at in route.first.low..=route.first.high { can_start(request, route.start, at) })
        and (every at in route.last.low..=route.last.high { can_end(request, route.end, at) })
    }
}
