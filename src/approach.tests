import random
import ./model { deepest_overlap, moments_until, random_moving }

test "no cells overlap by the depth before what's found, and some nearly do then" (seed: u32) {
  set_time_limit(120s)
  var rng = random.new(seed)
  (a, b) = (random_moving(edit rng, 4), random_moving(edit rng, 4))
  goal = Goal { depth: 0.1 + 0.4 * rng.float(), slack: 0.02 }
  course = Course.new([a.motion(), b.motion()], [a.size, b.size])
  found = first_overlap(a.body(), b.body(), course, goal, 0)
  if found is some(moment) {
    expect deepest_overlap(a.at(moment), b.at(moment)) > goal.depth - goal.slack - lead - 0.0005
    if moment == 0 { return }
  }

  for moment in moments_until(found else last_moment, 60) {
    expect deepest_overlap(a.at(moment), b.at(moment)) < goal.depth + 0.0005
  }
}
