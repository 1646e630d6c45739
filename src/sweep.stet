// Follows two bodies through a frame, and says when they hit.
//
// The cells' overlap says when the bodies have to be stopped by, and the contacts say whether to
// stop them and just where. A sweep first looks forward, for a trial that it mustn't go past. If
// that's deep, it backs up toward an earlier trial that isn't, until the obstacle is lightly
// touched. For most pairs the earlier trial is the start. A pair that starts deep is in a dent, and
// has to be found outside it first.

import ./approach { Goal, first_overlap }
import ./body { Body }
import ./contact { Contact }
import ./detect
import ./fixed { Vector, one }
import ./motion { Instant, Motion, Placement, last_moment }
import ./space { Real }
import ./stretch { Course }
import ./trim { Limit }

// Where each body is at a moment, and the contacts that they have there.
pub data Hit { moment: Instant, first: Placement, second: Placement, contacts: List<Contact> }

// A contact that's no deeper than this is a light touch.
const light = one / 8

// A pair can leave a dent that's no deeper than this.
const deepest_dent = 3 * one / 8

// In cells a frame. A contact that opens by 1/64 has to count as parting, and one that keeps its
// depth mustn't, so this leaves room for rounding on both sides.
const parting_speed = 1.0 / 128.0

// A parting pair that's out of its dent for this many moments on end is sure to be seen there.
const clear_spell = last_moment / 16

// The overlap of two cells at which a sweep first looks at the contacts, to see if they're deep.
// It's well past a light touch, so rounding can't stop a body that slides on from a hit.
const suspect = Goal { depth: 0.25, slack: 1.0 / 16.0 }

// The overlap at which two cells are about to pass through each other, so that their bodies are
// stopped whatever the contacts say. It's short of half a cell, to leave room for the poses'
// rounding. Cells that start further in are excused, since their bodies may only be resting.
const passing = Goal { depth: 0.5 - 1.0 / 512.0, slack: 1.0 / 256.0, excused: 0.5 }

// The trimmed contacts that a pair has at a moment. Unlike a hit's, they may be deep, and there may
// be none.
data Trial { moment: Instant, contacts: List<Contact> }

// It's 0 if there are no contacts.
inline fn Trial.depth(self) -> Int {
  if @contacts.is_empty() { 0 } else { @contacts[0].depth }
}

inline fn Trial.is_deep(self) -> Bool { @depth() > light }

type Sweep { first: read Body, second: read Body, course: Course, limit: Limit }

pub fn find_hit(
  first: Body,
  first_motion: Motion,
  second: Body,
  second_motion: Motion,
  limit: Limit,
) -> Hit? {
  course = Course.new([first_motion, second_motion], [first.size, second.size])
  sweep = Sweep { first, second, course, limit }
  start = sweep.trial_at(0)
  stop = try if start.is_deep() { sweep.from_deep(start) } else { sweep.from_light(start) }
  Trial { moment, contacts } = take stop
  if contacts.is_empty() {
    panic("bodies have a light contact before they have a deep one")
  }

  Hit { moment, first: first_motion.at(moment), second: second_motion.at(moment), contacts }
}

// Where a pair that starts with no deep contact is stopped, if anywhere.
fn Sweep.from_light(self, take start: Trial) -> Trial? {
  proved require @has_trial(start), not start.is_deep()
  claim if result is some(stop) { @has_trial(stop) and not stop.is_deep() }

  var stop = try @trial_short_of(suspect, 0)

  // A contact can be much shallower than its cells' overlap. If it's still light when they're about
  // to overlap by half a cell, the bodies are stopped anyway, since nothing may pass through.
  if not stop.is_deep() { stop = try @trial_short_of(passing, stop.moment) }
  if stop.is_deep() { @back_up(start, stop) } else { stop }
}

// Where a pair that starts with a deep contact is stopped, if anywhere. Only a hit at the first
// moment may be deep. So that's where it's stopped if it isn't parting, and also if it meets
// something before it's out of its dent.
fn Sweep.from_deep(self, take start: Trial) -> Trial? {
  proved require @has_trial(start), start.moment == 0
  claim if start.depth() > deepest_dent
      or is_held(@first, @course.motions[0], @second, @course.motions[1], 0) {
    result is some(stop) and stop.moment == 0
  }

  claim if result is some(stop) {
    @has_trial(stop) and (stop.moment == 0 or not stop.is_deep())
  }

  claim if result is none { @ends_shallower(start.depth()) }

  if start.depth() > deepest_dent or not @is_opening(0, parting_speed) { return start }
  stop = try @stop_after_parting(start)
  if not stop.is_deep() { return stop }
  outside = @find_way_out(start, stop) else return start
  @back_up(outside, stop)
}

// Where a parting pair has to be stopped by, if anywhere.
fn Sweep.stop_after_parting(self, start: Trial) -> Trial? {
  claim if result is some(stop) { @has_trial(stop) } else { @ends_shallower(start.depth()) }

  // A body that skims meets ever new cells at the dent's depth, so the search looks deeper than
  // that.
  depth = max(suspect.depth, F64(start.depth()) / F64(one) + suspect.slack)
  if @trial_short_of(Goal { ..suspect, depth }, 0) is some(stop) {
    if not @is_opening(stop.moment, 0.0) { return stop }
    if @trial_short_of(passing, stop.moment) is some(last) { return last }
  }

  // Otherwise a body could sink a little further in each frame.
  end = @trial_at(last_moment)
  if end.depth() < start.depth() { none } else { end }
}

// Finds a trial before a deep one, at which a parting pair is out of its dent and has no deep
// contact. The earliest is best, since the pair may graze other things after that. Following the
// dent's contacts usually gives that, but can take a later graze for the dent and so pass over it.
// So where that finds nothing, a scan is made, which is coarse but misses no clear spell.
inline fn Sweep.find_way_out(self, start: Trial, deep: Trial) -> Trial? {
  claim if result is some(trial) { @has_trial(trial) and not trial.is_deep() }

  @follow_dent(start, deep.moment) else @scan_until(deep.moment)
}

// Closes in on the moment at which the contacts that are opening become light.
fn Sweep.follow_dent(self, take start: Trial, until: Instant) -> Trial? {
  claim if result is some(trial) { @has_trial(trial) and not trial.is_deep() }

  var early = start, late = until
  while late - early.moment > 1 {
    decreases late - early.moment

    // It gives up once there's too little time left to get out.
    to_go = (F64(early.depth()) - F64(light)) / F64(one)
    if late - early.moment < @course.time_to_move(to_go) { break }

    // It aims a hair past a light touch, so that rounding can't leave the pair just inside.
    trial = @trial_between(early.moment, late, known: early, aim: 0.99 * F64(light))
    if not trial.is_deep() { return trial }
    if @is_opening(trial.moment, 0.0) { early = trial } else { late = trial.moment }
  }

  none
}

// Tries each sixteenth of the frame, and returns the first trial that isn't deep.
fn Sweep.scan_until(self, until: Instant) -> Trial? {
  claim if result is some(trial) { @has_trial(trial) and not trial.is_deep() }

  for moment in clear_spell..until by clear_spell {
    trial = @trial_at(moment)
    if not trial.is_deep() { return trial }
  }

  none
}

// Finds a trial between a shallow one and a deep one, at which the obstacle is lightly touched. It
// aims for halfway from the shallow one's depth to 1/8. That makes the obstacle's contact deeper
// than any that the bodies slide on, and leaves room to slide along the obstacle too.
fn Sweep.back_up(self, take shallow: Trial, take deep: Trial) -> Trial {
  proved require @has_trial(shallow), not shallow.is_deep()
  claim @has_trial(result) and not result.is_deep()

  var early = shallow, late = deep
  while late.moment - early.moment > 1 {
    // If no trial is taken, the two meet, and the early one is the answer.
    invariant @has_trial(early) and not early.is_deep()
    decreases late.moment - early.moment

    aim = (F64(early.depth()) + F64(light)) / 2.0
    trial = @trial_between(early.moment, late.moment, known: late, aim: aim)
    if trial.is_deep() {
      late = trial
    } else if @leads_to(trial, late) {
      return trial
    } else {
      early = trial
    }
  }

  early
}

// Whether a trial's deepest contact is closing about fast enough to be as deep as a later trial's.
// A surface that's only slid on is too slow, and one that's grazed long before is too fast.
fn Sweep.leads_to(self, trial: Trial, later: Trial) -> Bool {
  gain = @closing_speed(trial) * F64(later.moment - trial.moment)
  needed = F64(later.depth()) - F64(trial.depth())
  not trial.contacts.is_empty() and needed / 3.0 < gain < needed * 3.0
}

fn Sweep.trial_at(self, moment: Instant) -> Trial {
  claim result.moment == moment and @has_trial(result)

  [a, b] = @course.motions
  contacts = detect.find_trimmed(@first, a.pose_at(moment), @second, b.pose_at(moment), @limit)
  Trial { moment, contacts }
}

// The trial just before two cells first overlap by a goal's depth, from some moment on.
inline fn Sweep.trial_short_of(self, goal: Goal, from: Instant) -> Trial? {
  @trial_at(try first_overlap(@first, @second, @course, goal, from))
}

// A trial strictly between two moments. It guesses when a known trial's deepest contact would be as
// deep as `aim`, if that kept its speed. If the guess isn't between them, it halves the gap.
inline fn Sweep.trial_between(
  self,
  early: Instant,
  late: Instant,
  known: Trial,
  aim: F64,
) -> Trial {
  proved require late - early > 1
  claim early < result.moment < late and @has_trial(result)

  guess = F64(known.moment) - (F64(known.depth()) - aim) / @closing_speed(known)
  @trial_at(guess.to_int(early + 1, late - 1) else (early + late) / 2)
}

// Whether every deep contact at a moment is opening faster than a speed, in cells a frame. That
// includes those which trimming would leave out.
fn Sweep.is_opening(self, moment: Instant, speed: F64) -> Bool {
  claim if result and speed >= 0.0 {
    not is_held(@first, @course.motions[0], @second, @course.motions[1], moment)
  }

  [a, b] = @course.motions
  touching = detect.find_with_fine_normals(@first, a.pose_at(moment), @second, b.pose_at(moment))
  touching.all(((found, normal)) => {
    found.depth <= light or @closing_along(moment, found.point, normal) < -speed
  })
}

// How much deeper a trial's deepest contact gets in one moment, if it has one.
fn Sweep.closing_speed(self, trial: Trial) -> F64 {
  Contact { point, normal, .. } = trial.contacts.first() else return 0.0
  @closing_along(trial.moment, point, space.in_cells(normal)) * F64(one) / F64(last_moment)
}

// How fast the bodies move together along a normal at a point, in cells a frame.
fn Sweep.closing_along(self, moment: Instant, point: Vector, normal: Real) -> F64 {
  [a, b] = @course.motions
  space.dot(space.difference(a.velocity(moment, point), b.velocity(moment, point)), normal)
}

// Whether some contact that's deeper than 1/8 is closing or keeping its depth at a moment.
pub spec fn is_held(first: Body, a: Motion, second: Body, b: Motion, moment: Instant) -> Bool {
  touching = detect.find_with_fine_normals(first, a.pose_at(moment), second, b.pose_at(moment))
  any (found, normal) in touching {
    velocity = space.difference(a.velocity(moment, found.point), b.velocity(moment, found.point))
    8 * found.depth > one and space.dot(velocity, normal) >= 0.0
  }
}

// Whether every contact at the end of the frame is shallower than a depth.
spec fn Sweep.ends_shallower(self, depth: Int) -> Bool {
  [a, b] = @course.motions
  (first_pose, second_pose) = (a.pose_at(last_moment), b.pose_at(last_moment))
  every found in detect.find_trimmed(@first, first_pose, @second, second_pose, @limit) {
    found.depth < depth
  }
}

// Whether a trial has the contacts of its moment, with the deepest first.
spec fn Sweep.has_trial(self, trial: Trial) -> Bool {
  [a, b] = @course.motions
  (first_pose, second_pose) = (a.pose_at(trial.moment), b.pose_at(trial.moment))
  trial.contacts == detect.find_trimmed(@first, first_pose, @second, second_pose, @limit)
    and every found in trial.contacts { found.depth <= trial.depth() }
}
