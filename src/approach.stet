// Finds when a cell of one moving body first overlaps a cell of another by some depth.
//
// It never steps from one pose to the next. It rules out whole stretches of the frame, by splitting
// the bodies into ever smaller regions until those are shown to stay apart, or are single cells.

import ./body { Body }
import ./brick
import ./motion { Instant, last_moment }
import ./region { Region }
import ./stretch { Course, Period, Stretch }

// In cells. What's found may fall short of `depth` by as much as `slack`. Two cells that overlap by
// more than `excused` at the frame's first moment are never found.
pub data Goal { depth: F64, slack: F64, excused: F64? = none }

// In cells. A search stops this much movement before what it finds. So once it has found one pair
// of cells, it skips the many others that tie with that, as when two flat faces meet.
pub const lead = 1.0 / 32.0

// Returns a moment up to which no two cells overlap by the goal's depth, and just after which two
// all but do. Returns none if no two do for the rest of the frame.
pub fn first_overlap(
  first: Body,
  second: Body,
  course: Course,
  goal: Goal,
  start: Instant,
) -> Instant? {
  (first_near, last_near) = try course.while_near()
  var from = max(start, first_near), length: Int = last_moment
  while from < last_near {
    decreases (last_moment - from, length)
    invariant 1 <= length <= last_moment

    length = min(length, last_near - from)
    var search = Search.new(course, goal, from, length)
    search.run(first, second)
    if search.clear_until >= 1.0 {
      (from, length) = (from + length, min(2 * length, last_moment))
      continue
    }

    // A long stretch of turning is loosely bounded, so what it finds is looked at more closely.
    clear = (search.clear_until * F64(length)).to_int_clamped(-from, length - 1)
    if search.is_tight { return from + clear }
    (from, length) = (from + max(clear, 0), length.ceil_div(8))
  }

  none
}

// `lead` and `clear_until` are fractions of the stretch, and the second comes down as cells are
// found. Regions whose girth is less than `grain` aren't split.
type Search {
  course: read Course,
  goal: Goal,
  stretch: Stretch,
  is_tight: Bool,
  lead: F64,
  grain: F64,
  clear_until: F64 = 2.0,
}

// A loose stretch only has to show where a shorter one should begin, so it's searched roughly. Its
// two numbers were found by timing, and any others would be as safe.
inline fn Search.new(course: Course, goal: Goal, from: Instant, length: Instant) -> Search {
  proved require 1 <= length <= last_moment - from

  is_tight = length == 1 or course.looseness(length) <= goal.slack
  sag = course.least_sag(length)
  Search {
    course,
    goal,
    stretch: Stretch.new(course, from, from + length, goal.depth),
    is_tight,
    lead: F64(course.time_to_move(if is_tight { lead } else { 0.25 + sag })) / F64(length),
    grain: if is_tight { 0.0 } else { 32.0 * sag },
  }
}

inline fn Search.run(edit self, first: Body, second: Body) {
  wholes = [first.whole(), second.whole()]
  period = @stretch.narrow(wholes, Period {}) else return
  @visit(first, second, wholes, [false, false], period)
}

// Looks among two regions' cells, in the period in which they may overlap. `are_shrunk` says which
// have been shrunk since they last changed.
simd fn Search.visit(
  edit self,
  first: Body,
  second: Body,
  regions: [Region; 2],
  are_shrunk: [Bool; 2],
  period: Period,
) {
  proved require regions[0].is_part_of(first.whole()), regions[1].is_part_of(second.whole())
  claim terminates
  decreases girth(regions[0]) + girth(regions[1])

  if period.from >= @clear_until { return }
  var left = regions, when = Period { ..period, to: min(period.to, @clear_until) }
  for role in 0..2 {
    invariant left[0].is_part_of(regions[0]) and left[1].is_part_of(regions[1])

    clipped = @stretch.clip(left, role, when) else return
    if are_shrunk[role] and clipped == left[role] { continue }
    left[role] =
      (if role == 0 { first.shrink(clipped) } else { second.shrink(clipped) }) else return
  }

  if left != regions { when = @stretch.narrow(left, when) else return }
  role = Int(girth(left[1]) > girth(left[0]))
  if F64(girth(left[role])) < @grain { return @stop_before(when) }
  halves = split(left[role]) else {
    if not @is_excused(left) { @stop_before(when) }
    return
  }

  var pairs = [left; 2]
  (pairs[0][role], pairs[1][role]) = (halves[0], halves[1])
  periods = [@stretch.narrow(pairs[0], when), @stretch.narrow(pairs[1], when)]

  // What's found in the earlier half often rules out the other.
  earlier = Int(periods is [some(a), some(b)] and b.from < a.from)
  for half in [earlier, 1 - earlier] {
    if periods[half] is some(part) {
      // allow(deep-input): each call halves one of six sides, so there are at most 73 levels.
      @visit(first, second, pairs[half], [role != 0, role != 1], part)
    }
  }
}

inline fn Search.stop_before(edit self, period: Period) {
  @clear_until = min(@clear_until, period.from - @lead)
}

fn Search.is_excused(self, cells: [Region; 2]) -> Bool {
  depth = @goal.excused else return false
  Stretch.new(@course, 0, 0, depth).narrow(cells, Period {}) is not none
}

// It's 0 for a single cell.
inline fn girth(region: Region) -> Int { side(region, 0) + side(region, 1) + side(region, 2) }

inline fn side(region: Region, axis: brick.Axis) -> Int {
  Int(region.last[axis]) - region.first[axis]
}

// Cuts a region across its longest side. Returns none for a single cell.
inline fn split(region: Region) -> [Region; 2]? {
  var longest: brick.Axis = 0
  for axis in 1..3 {
    if side(region, axis) > side(region, longest) { longest = axis }
  }

  if side(region, longest) <= 0 { return none }
  middle = (region.first[longest] + region.last[longest]) / 2
  var halves = [region; 2]
  (halves[0].last[longest], halves[1].first[longest]) = (middle, middle + 1)
  halves
}
