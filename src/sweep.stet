// Follows two bodies through a frame, and says when they hit.
//
// The cells' overlap says when the bodies have to be stopped by, and the contacts say whether to
// stop them and just where.

import ./approach { Goal, first_overlap }
import ./body { Body }
import ./contact { Contact }
import ./detect
import ./fixed { Vector, one }
import ./motion { Instant, Motion, Placement, last_moment }
import ./space { Real }
import ./stretch { Course }
import ./trim { Limit }

// Where each body is at a moment, and the contacts that they have there.
pub data Hit { moment: Instant, first: Placement, second: Placement, contacts: List<Contact> }

// A contact that's no deeper than this is a light touch.
const light = one / 8

// A pair can leave a dent that's no deeper than this.
const deepest_dent = 3 * one / 8

// In cells a frame. A contact that opens by 1/64 has to count as parting, and one that keeps its
// depth mustn't, so this leaves room for rounding on both sides.
const parting_speed = 1.0 / 128.0

// A parting pair that's out of its dent for this many moments on end is sure to be seen there.
const clear_spell = last_moment / 16

// It's well past a light touch, so rounding can't stop a body that slides on from a hit.
const suspect = Goal { depth: 0.25, slack: 1.0 / 16.0 }

// The poses' rounding has room between this and half a cell. Cells that start further in than that
// can't be stopped short of it, and their bodies may only be resting.
const passing = Goal { depth: 0.5 - 1.0 / 512.0, slack: 1.0 / 256.0, excused: 0.5 }

// The trimmed contacts that a pair has at a moment. Unlike a hit's, they may be deep, and there may
// be none.
data Trial { moment: Instant, contacts: List<Contact> }

type Sweep { first: read Body, second: read Body, course: Course, limit: Limit }

pub fn find_hit(
  first: Body,
  first_motion: Motion,
  second: Body,
  second_motion: Motion,
  limit: Limit,
) -> Hit? {
  course = Course.new([first_motion, second_motion], [first.size, second.size])
  sweep = Sweep { first, second, course, limit }
  start = sweep.trial_at(0)
  stop = try if start.is_deep() { sweep.from_deep(start) } else { sweep.from_light(start) }
  Trial { moment, contacts } = take stop
  if contacts.is_empty() {
    panic("bodies have a light contact before they have a deep one")
  }

  Hit { moment, first: first_motion.at(moment), second: second_motion.at(moment), contacts }
}

fn Sweep.from_light(self, take start: Trial) -> Trial? {
  proved require @has_trial(start), not start.is_deep()
  claim if result is some(stop) { @has_trial(stop) and not stop.is_deep() }

  var stop = try @trial_short_of(suspect, 0)

  // A contact can be much shallower than its cells' overlap. If it's still light when they're about
  // to overlap by half a cell, the bodies are stopped anyway, since nothing may pass through.
  if not stop.is_deep() { stop = try @trial_short_of(passing, stop.moment) }
  if stop.is_deep() { @back_up(start, stop) } else { stop }
}

// Only a hit at the first moment may have a deep contact. So that's where a parting pair is
// stopped, if it meets something before it's out of its dent.
fn Sweep.from_deep(self, take start: Trial) -> Trial? {
  proved require @has_trial(start), start.moment == 0
  claim if start.depth() > deepest_dent
      or is_held(@first, @course.motions[0], @second, @course.motions[1], 0) {
    result is some(stop) and stop.moment == 0
  }

  claim if result is some(stop) {
    @has_trial(stop) and (stop.moment == 0 or not stop.is_deep())
  }

  claim if result is none { @ends_shallower(start.depth()) }

  if start.depth() > deepest_dent or not @is_opening(0, parting_speed) { return start }
  stop = try @stop_after_parting(start)
  if not stop.is_deep() { return stop }
  shallow = (@find_way_out(start, stop) else @find_clear_spell(stop)) else return start
  @back_up(shallow, stop)
}

// Where a parting pair has to be stopped by, if anywhere.
fn Sweep.stop_after_parting(self, start: Trial) -> Trial? {
  claim if result is some(stop) { @has_trial(stop) } else { @ends_shallower(start.depth()) }

  // A body that skims meets ever new cells at the dent's depth, so the search looks deeper than
  // that.
  depth = max(suspect.depth, F64(start.depth()) / F64(one) + suspect.slack)
  if @trial_short_of(Goal { ..suspect, depth }, 0) is some(stop) {
    if not @is_opening(stop.moment, 0.0) { return stop }
    if @trial_short_of(passing, stop.moment) is some(last) { return last }
  }

  // Otherwise a body could sink a little further in each frame.
  end = @trial_at(last_moment)
  if end.depth() < start.depth() { none } else { end }
}

// Finds a moment before a deep stop at which a parting pair is out of its dent, and only lightly
// touches anything. It aims for the first, since the pair may graze other things after that.
fn Sweep.find_way_out(self, take start: Trial, deep: Trial) -> Trial? {
  claim if result is some(stop) { @has_trial(stop) and not stop.is_deep() }

  var early = start, late = deep.moment
  while late - early.moment > 1 {
    decreases late - early.moment

    // It gives up once there's too little time left to get out.
    to_go = (F64(early.depth()) - F64(light)) / F64(one)
    if late - early.moment < @course.time_to_move(to_go) { break }

    // It aims a hair past the limit, so that rounding can't leave the pair just inside.
    excess = F64(early.depth()) - 0.99 * F64(light)
    guess = (F64(early.moment) - excess / @closing_speed(early)).to_int(early.moment + 1, late - 1)
    stop = @trial_at(guess else (early.moment + late) / 2)
    if not stop.is_deep() { return stop }
    if @is_opening(stop.moment, 0.0) { early = stop } else { late = stop.moment }
  }

  none
}

// That search can take something that's grazed later for the dent, and pass over the time between
// them. This one misses no long spell before a deep stop in which all contacts are light.
fn Sweep.find_clear_spell(self, deep: Trial) -> Trial? {
  claim if result is some(stop) { @has_trial(stop) and not stop.is_deep() }

  for moment in clear_spell..deep.moment by clear_spell {
    stop = @trial_at(moment)
    if not stop.is_deep() { return stop }
  }

  none
}

// Whether every deep contact at a moment is opening faster than a speed, in cells a frame. That
// includes those which trimming would leave out.
fn Sweep.is_opening(self, moment: Instant, speed: F64) -> Bool {
  claim if result and speed >= 0.0 {
    not is_held(@first, @course.motions[0], @second, @course.motions[1], moment)
  }

  [a, b] = @course.motions
  touching = detect.find_with_fine_normals(@first, a.pose_at(moment), @second, b.pose_at(moment))
  touching.all(((found, normal)) => {
    found.depth <= light or @closing_along(moment, found.point, normal) < -speed
  })
}

inline fn Sweep.trial_short_of(self, goal: Goal, from: Instant) -> Trial? {
  @trial_at(try first_overlap(@first, @second, @course, goal, from))
}

// Whether some contact that's deeper than 1/8 is closing or keeping its depth at a moment.
pub spec fn is_held(first: Body, a: Motion, second: Body, b: Motion, moment: Instant) -> Bool {
  touching = detect.find_with_fine_normals(first, a.pose_at(moment), second, b.pose_at(moment))
  any (found, normal) in touching {
    velocity = space.difference(a.velocity(moment, found.point), b.velocity(moment, found.point))
    8 * found.depth > one and space.dot(velocity, normal) >= 0.0
  }
}

spec fn Sweep.ends_shallower(self, depth: Int) -> Bool {
  [a, b] = @course.motions
  (first_pose, second_pose) = (a.pose_at(last_moment), b.pose_at(last_moment))
  every found in detect.find_trimmed(@first, first_pose, @second, second_pose, @limit) {
    found.depth < depth
  }
}

// Whether a trial has the contacts of its moment, with the deepest first.
spec fn Sweep.has_trial(self, trial: Trial) -> Bool {
  [a, b] = @course.motions
  (first_pose, second_pose) = (a.pose_at(trial.moment), b.pose_at(trial.moment))
  trial.contacts == detect.find_trimmed(@first, first_pose, @second, second_pose, @limit)
    and every found in trial.contacts { found.depth <= trial.depth() }
}

fn Sweep.trial_at(self, moment: Instant) -> Trial {
  claim result.moment == moment and @has_trial(result)

  [a, b] = @course.motions
  contacts = detect.find_trimmed(@first, a.pose_at(moment), @second, b.pose_at(moment), @limit)
  Trial { moment, contacts }
}

// It's 0 if there are no contacts.
inline fn Trial.depth(self) -> Int {
  if @contacts.is_empty() { 0 } else { @contacts[0].depth }
}

inline fn Trial.is_deep(self) -> Bool { @depth() > light }

// Finds a moment between a shallow stop and a deep one, at which the obstacle is lightly touched.
// It aims for halfway from the shallow stop's depth to the limit. That makes the obstacle's contact
// deeper than any that the bodies slide on, and leaves room to slide along the obstacle too.
fn Sweep.back_up(self, take shallow: Trial, take deep: Trial) -> Trial {
  proved require @has_trial(shallow), not shallow.is_deep()
  claim @has_trial(result) and not result.is_deep()

  var early = shallow, late = deep
  while late.moment - early.moment > 1 {
    // If no guess is taken, the two meet, and the early one is the answer.
    invariant @has_trial(early) and not early.is_deep()
    decreases late.moment - early.moment

    excess = F64(late.depth()) - (F64(early.depth()) + F64(light)) / 2.0
    guess =
      (F64(late.moment) - excess / @closing_speed(late)).to_int(early.moment + 1, late.moment - 1)
    stop = @trial_at(guess else (early.moment + late.moment) / 2)
    if stop.is_deep() {
      late = stop
    } else if @leads_to(stop, late) {
      return stop
    } else {
      early = stop
    }
  }

  early
}

// Whether a stop's deepest contact is closing about fast enough to be as deep as a later stop's. A
// surface that's only slid on is too slow, and one that's grazed long before is too fast.
fn Sweep.leads_to(self, stop: Trial, later: Trial) -> Bool {
  gain = @closing_speed(stop) * F64(later.moment - stop.moment)
  needed = F64(later.depth()) - F64(stop.depth())
  not stop.contacts.is_empty() and needed / 3.0 < gain < needed * 3.0
}

// How much deeper a stop's deepest contact gets in one moment, if it has one.
fn Sweep.closing_speed(self, stop: Trial) -> F64 {
  Contact { point, normal, .. } = stop.contacts.first() else return 0.0
  @closing_along(stop.moment, point, space.in_cells(normal)) * F64(one) / F64(last_moment)
}

// How fast the bodies move together along a normal at a point, in cells a frame.
fn Sweep.closing_along(self, moment: Instant, point: Vector, normal: Real) -> F64 {
  [a, b] = @course.motions
  space.dot(space.difference(a.velocity(moment, point), b.velocity(moment, point)), normal)
}
