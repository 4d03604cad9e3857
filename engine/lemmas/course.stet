// What's known of a course.
part of course

spec fn Course.paired_count(self) -> Int {
  @slots.size - if @has_opening_at_start { 1 } else { 0 }
}

pub spec fn Course.leap_count(self) -> Int {
  if @route.is_mirrored { @paired_count() / 2 } else { @slots.size }
}

pub spec fn Course.is_in_scale(self) -> Bool {
  @slots.size > 0
    and is_span_in_scale(@route.first, 3)
    and is_span_in_scale(@route.last, 3)
    and every slot in @slots {
      1 <= slot.pitch <= 2 * longest and is_span_in_scale(slot.posts, 9)
    }
}

// A closed run has no room for an opening unless it's longer than an item.
pub spec fn has_room(request: Request) -> Bool {
  rules.makes_sense(request)
    and request.openings.size > 0
    and (request.shape is :open or request.item_width < request.length)
}

// Says whether an opening is in its range if its first post is here, on some lap.
spec fn is_post_for(request: Request, opening: Opening, at: Int) -> Bool {
  start = at + request.item_width
  lap = if request.shape is :closed { request.length } else { 0 }
  rules.is_in_range(request, opening, start)
    or rules.is_in_range(request, opening, start + lap)
    or rules.is_in_range(request, opening, start - lap)
    or rules.is_in_range(request, opening, start - 2 * lap)
}

spec fn are_posts_for(request: Request, opening: Opening, posts: Span) -> Bool {
  every at in posts.low..=posts.high { is_post_for(request, opening, at) }
}

spec fn has_each_opening(request: Request, slots: [Slot]) -> Bool {
  slots.size == request.openings.size
    and (every slot in slots { 0 <= slot.opening < slots.size })
    and (every j in 0..slots.size {
      every i in 0..j { slots[i].opening != slots[j].opening }
    })
    and (every index in 0..slots.size {
      any slot in slots { slot.opening == index }
    })
}

spec fn are_slots(request: Request, slots: [Slot], runs: Int) -> Bool {
  has_each_opening(request, slots) and every slot in slots {
    opening = request.openings[slot.opening]
    slot.pitch == request.item_width + opening.width
      and is_span_in_scale(slot.posts, runs)
      and are_posts_for(request, opening, slot.posts)
  }
}

spec fn are_narrower(slots: [Slot], others: [Slot]) -> Bool {
  slots.size == others.size and every i, slot in slots {
    slot.opening == others[i].opening
      and slot.pitch == others[i].pitch
      and others[i].posts.low <= slot.posts.low
      and slot.posts.high <= others[i].posts.high
  }
}

// Each slot in the first half can only be where its mirror image suits its twin's opening.
spec fn are_paired(request: Request, slots: [Slot], paired: Int) -> Bool {
  has_each_opening(request, slots) and 0 <= paired <= slots.size and every i in 0..paired / 2 {
    twin = slots[paired - 1 - i]
    twin.pitch == slots[i].pitch and every at in slots[i].posts.low..=slots[i].posts.high {
      is_post_for(request, request.openings[twin.opening], flipped(request, at + twin.pitch))
    }
  }
}

spec fn Course.ends_in_opening(self) -> Bool { @route.is_mirrored and @paired_count() % 2 == 1 }

// Says whether a slot has just one place for its first post, and its second is then at `second`.
spec fn Slot.is_only(self, first: Int, second: Int) -> Bool {
  @posts.low == first and @posts.high == first and second == first + @pitch
}

spec fn Course.can_start_at(self, request: Request, at: Int) -> Bool {
  if not @has_opening_at_start { return can_start(request, @route.start, at) }
  @slots.size > 0
    and @slots[@slots.size - 1].is_only(flipped(request, at), at + request.length)
    and every required in request.required { at <= folded(request, required) }
}

spec fn Course.can_end_at(self, request: Request, at: Int) -> Bool {
  if not @ends_in_opening() { return can_end(request, @route.end, at) }
  0 <= @leap_count() < @slots.size
    and @slots[@leap_count()].is_only(at, flipped(request, at))
    and every required in request.required { folded(request, required) <= at }
}

spec fn Course.is_sound_half(self, request: Request) -> Bool {
  @route.is_mirrored
    and (@route.start is :edge) == (request.shape is :open)
    and @route.end is not :edge
    and are_paired(request, @slots, @paired_count())
    and (if @has_opening_at_start {
      @route.start is :axis and @route.first.low >= @route.first.high
    })
    and (if @ends_in_opening() { @route.end is :axis and @route.last.low >= @route.last.high })
    and (every at in @route.first.low..=@route.first.high { @can_start_at(request, at) })
    and (every at in @route.last.low..=@route.last.high { @can_end_at(request, at) })
}

pub spec fn Course.is_sound(self, request: Request) -> Bool {
  has_room(request)
    and @is_in_scale()
    and @route.is_sound()
    and are_slots(request, @slots, 9)
    and if request.is_symmetric {
      @is_sound_half(request)
    } else {
      @route.is_exact(request) and not @has_opening_at_start
    }
}

pub spec fn Slot.is_leap(self, track: Track, from: Int, to: Int) -> Bool {
  @posts.holds(from) and to == from + @pitch and track.jumps_no_stop(from, to)
}

// Says whether a walk takes each leap in turn, and otherwise steps along the track.
pub spec fn Walk.is_along(self, track: Track, leaps: [Slot]) -> Bool {
  @path.size > 0
    and @posts.size == leaps.size
    and (every at in @path { track.admits(at) })
    and (every i, post in @posts {
      0 <= post < @path.size - 1 and leaps[i].is_leap(track, @path[post], @path[post + 1])
    })
    and (every j in 0..@posts.size {
      every i in 0..j { @posts[i] < @posts[j] }
    })
    and (every i in 1..@path.size { track.is_step(@path[i - 1], @path[i]) or @posts.has(i - 1) })
}

pub spec fn Walk.follows(self, track: Track, course: Course) -> Bool {
  course.slots.size > 0
    and @is_along(track, course.slots[..course.leap_count()])
    and course.route.first.holds(@path[0])
    and course.route.last.holds(@path[@path.size - 1])
}
