// Why every walk along a course stands for a layout that follows the rules.
part of course

spec fn is_loosened(request: Request, loose: Request) -> Bool {
  is_open = request.shape is :open
  loose.length == request.length
    and loose.shape == request.shape
    and loose.item_width == request.item_width
    and loose.gaps.min == 0
    and loose.gaps.max == longest
    and loose.start_gap == (if is_open { some(request.start_gap else request.gaps) } else { none })
    and loose.end_gap == (if is_open { some(request.end_gap else request.gaps) } else { none })
    and loose.required == request.required
    and loose.forbidden == request.forbidden
    and loose.count == request.count
    and loose.is_symmetric == request.is_symmetric
    and loose.standard_gap == request.standard_gap
    and loose.openings.size == 0
}

proof fn walk_is_loose_trail(
  request: Request,
  loose: Request,
  track: Track,
  course: Course,
  walk: Walk,
) {
  spec path = walk.path

  require is_loosened(request, loose), course.is_sound(request), walk.follows(track, course)
  require has_pitch_of(request, track), has_obstacles_of(request, track)

  claim rules.makes_sense(loose) and course.route.is_exact(loose) and is_trail(loose, path)

  prove every i in 1..path.size {
    is_pitch(loose, path[i] - path[i - 1]) and track.jumps_no_stop(path[i - 1], path[i])
  }

  prove every i in 1..path.size { jumps_no_stop(loose, path[i - 1], path[i]) }
}

// All the rules but those for the gaps between items.
spec fn is_nearly_allowed(request: Request, positions: [Int]) -> Bool {
  rules.is_in_order(request, positions)
    and positions.size > 0
    and rules.uses_required(request, positions)
    and rules.avoids_forbidden(request, positions)
    and (request.count is none or request.count == positions.size)
    and (not request.is_symmetric or rules.is_symmetric(request, positions))
    and if request.shape is :open {
      rules.is_within(rules.first_gap(request, positions), request.start_gap else request.gaps)
        and rules.is_within(rules.last_gap(request, positions), request.end_gap else request.gaps)
    }
}

proof fn loose_layout_is_nearly_allowed(
  request: Request,
  loose: Request,
  route: Route,
  path: [Int],
  positions: [Int],
) {
  require is_loosened(request, loose), rules.allows(loose, positions), positions.size > 0
  require route.keeps_neighbors(loose, path, positions)
  claim is_nearly_allowed(request, positions) and positions.is_sorted()
  claim route.keeps_neighbors(request, path, positions)
}

spec fn Course.is_post_of(self, request: Request, walk: Walk, index: Int, post: Int) -> Bool {
  twin = @paired_count() - 1 - index
  0 <= index < @slots.size
    and if index < walk.posts.size {
      walk.path.get(walk.posts[index]) == post
    } else if 0 <= twin < walk.posts.size {
      walk.path.get(walk.posts[twin]) == flipped(request, post + @slots[index].pitch)
    } else {
      post == @slots[index].posts.low
    }
}

spec fn Course.are_posts_of(self, request: Request, walk: Walk, posts: [Int]) -> Bool {
  posts.size == @slots.size and every i, post in posts { @is_post_of(request, walk, i, post) }
}

// Each post suits its opening, and in a symmetric layout it faces another, on this lap or the next.
spec fn are_well_placed(request: Request, slots: [Slot], posts: [Int]) -> Bool {
  has_each_opening(request, slots) and posts.size == slots.size and every i, post in posts {
    is_post_for(request, request.openings[slots[i].opening], post)
      and (not request.is_symmetric or any j in 0..posts.size { face(request, slots, posts, i, j) })
  }
}

spec fn face(request: Request, slots: [Slot], posts: [Int], i: Int, j: Int) -> Bool {
  require 0 <= i < slots.size, 0 <= j < slots.size, posts.size == slots.size

  image = flipped(request, posts[i] + slots[i].pitch)
  slots[j].pitch == slots[i].pitch
    and (posts[j] == image or (request.shape is :closed and posts[j] == image + request.length))
}

spec fn Course.has_steps_at(self, request: Request, path: [Int], posts: [Int]) -> Bool {
  posts.size == @slots.size
    and every i, post in posts { @route.has_step(request, path, post, post + @slots[i].pitch) }
}

spec fn Course.has_only_steps_at(self, request: Request, path: [Int], posts: [Int]) -> Bool {
  every pair: Pair {
    if @route.has_step(request, path, pair.from, pair.to) {
      is_pitch(request, pair.to - pair.from) or posts.has(pair.from)
    }
  }
}

proof fn posts_are_steps(request: Request, track: Track, course: Course, walk: Walk, posts: [Int]) {
  require course.is_sound(request), walk.follows(track, course)
  require course.are_posts_of(request, walk, posts)
  claim are_well_placed(request, course.slots, posts)
    and course.has_steps_at(request, walk.path, posts)

  prove every i, post in posts {
    is_post_for(request, request.openings[course.slots[i].opening], post)
      and course.route.has_step(request, walk.path, post, post + course.slots[i].pitch)
      and (not request.is_symmetric
        or any j in 0..posts.size { face(request, course.slots, posts, i, j) })
  } by {
    post_is_step(request, track, course, walk, posts, i)
  }
}

proof fn post_is_step(
  request: Request,
  track: Track,
  course: Course,
  walk: Walk,
  posts: [Int],
  i: Int,
) {
  spec slots = course.slots
  spec path = walk.path
  spec twin = course.paired_count() - 1 - i

  require course.is_sound(request), walk.follows(track, course)
  require course.are_posts_of(request, walk, posts), 0 <= i < posts.size

  claim is_post_for(request, request.openings[slots[i].opening], posts[i])
  claim course.route.has_step(request, path, posts[i], posts[i] + slots[i].pitch)
  claim if request.is_symmetric {
    any j in 0..posts.size { face(request, slots, posts, i, j) }
  }

  if i < walk.posts.size {
    // The path leaps this slot itself.
    prove slots[i].is_leap(track, posts[i], path[walk.posts[i] + 1])
  } else if 0 <= twin < walk.posts.size {
    // It's the mirror image of one that the path leaps.
    prove posts[i] == flipped(request, path[walk.posts[twin]] + slots[i].pitch)
  } else {
    // It's on the axis, at one end of the path.
    prove course.can_start_at(request, path[0]) and course.can_end_at(request, path[path.size - 1])
  }
}

proof fn steps_are_gaps_or_openings(
  request: Request,
  track: Track,
  course: Course,
  walk: Walk,
  posts: [Int],
) {
  spec path = walk.path
  spec paired = course.paired_count()

  require course.is_sound(request), walk.follows(track, course), has_pitch_of(request, track)
  require course.are_posts_of(request, walk, posts)

  claim course.has_only_steps_at(request, path, posts)

  prove every i, post in walk.posts { posts[i] == path[post] }

  if request.is_symmetric {
    prove every i, post in walk.posts { posts[paired - 1 - i] == flipped(request, path[post + 1]) }

    prove every j in 1..path.size {
      is_pitch(request, path[j] - path[j - 1]) or posts.has(flipped(request, path[j]))
    }
  }
}

// Each slot's posts are neighbors, and any other neighbors are within the limits.
spec fn has_posts(request: Request, slots: [Slot], positions: [Int], posts: [Int]) -> Bool {
  posts.size == slots.size
    and (every i, post in posts {
      has_neighbors(request, positions, post, post + slots[i].pitch)
    })
    and (every i in 0..positions.size {
      if rules.has_neighbor(request, positions, i) {
        rules.is_within(rules.gap_after(request, positions, i), request.gaps)
          or any post in posts { positions[i] == rules.wrapped(request, post) }
      }
    })
}

proof fn posts_are_items(
  request: Request,
  course: Course,
  path: [Int],
  posts: [Int],
  positions: [Int],
) {
  require course.has_steps_at(request, path, posts), course.has_only_steps_at(request, path, posts)
  require course.route.keeps_neighbors(request, path, positions),
    rules.is_in_order(request, positions)
  claim has_posts(request, course.slots, positions, posts)
  claim every post in posts {
    is_in_scale(post, 2) and positions.has(rules.wrapped(request, post))
  }
}

spec fn is_placed_after(request: Request, positions: [Int], post: Int, placed: Placement) -> Bool {
  at = rules.wrapped(request, post)
  positions.get(rules.first_post(request, placed)) == at
    and placed.start == rules.wrapped(request, at + request.item_width)
}

proof fn placements_follow_rules(
  request: Request,
  slots: [Slot],
  positions: [Int],
  posts: [Int],
  placements: [Placement],
) {
  require has_room(request), are_slots(request, slots, 9), is_nearly_allowed(request, positions)
  require are_well_placed(request, slots, posts), has_posts(request, slots, positions, posts)
  require placements.size == slots.size,
    every i, slot in slots {
      is_placed_after(request, positions, posts[i], placements[slot.opening])
    }

  claim rules.allows_with(request, positions, placements)

  prove every j in 0..positions.size {
    every i in 0..j { positions[i] < positions[j] }
  }

  prove every i, slot in slots {
    rules.is_placed(request, positions, request.openings[slot.opening], placements[slot.opening])
  } by {
    post_is_placed(
      request,
      positions,
      request.openings[slot.opening],
      posts[i],
      placements[slot.opening],
    )
  }

  prove rules.has_openings(request, positions, placements)

  if request.is_symmetric {
    placements_face(request, slots, positions, posts, placements)
  }
}

proof fn post_is_placed(
  request: Request,
  positions: [Int],
  opening: Opening,
  post: Int,
  placed: Placement,
) {
  require has_room(request),
    rules.is_opening_sound(request, opening),
    is_post_for(request, opening, post)
  require rules.is_in_order(request, positions), is_placed_after(request, positions, post, placed)
  require has_neighbors(request, positions, post, post + request.item_width + opening.width)
  claim rules.is_placed(request, positions, opening, placed)
}

proof fn placements_face(
  request: Request,
  slots: [Slot],
  positions: [Int],
  posts: [Int],
  placements: [Placement],
) {
  require has_room(request), request.is_symmetric, are_slots(request, slots, 9)
  require are_well_placed(request, slots, posts), rules.is_in_order(request, positions)
  require placements.size == slots.size,
    every i, slot in slots {
      is_placed_after(request, positions, posts[i], placements[slot.opening])
    }

  claim rules.are_mirrored(request, placements)

  prove every i in 0..slots.size {
    every j in 0..slots.size {
      own = slots[i].opening
      twin = slots[j].opening
      width = request.openings[own].width
      if face(request, slots, posts, i, j) {
        request.openings[twin].width == width
          and placements[twin].start
            == rules.wrapped(request, request.length - placements[own].start - width)
      }
    }
  }
}
