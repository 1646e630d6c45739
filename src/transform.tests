import ./fixed { Vector, combine, minus, plus, times }
import ./pose { Quaternion, max_coordinate }

fn vector(row: [Fine; 4]) -> Vector { [row[0], row[1], row[2]] }

test "a point is in the same place by way of another pose" (a: [i16; 3], b: [i16; 3]) {
  first = Pose.new([9 * one, 0, -one], Quaternion { w: 50, x: a[0], y: a[1], z: a[2] })
  second = Pose.new([0, 4000 * one, 0], Quaternion { w: 50, x: b[0], y: b[1], z: b[2] })
  point = times([100, 20, 3], one)
  Transform { axes: [x, y, z], origin } = Transforms.new(first, second).first_in_second
  seen = plus([origin[0], origin[1], origin[2]], combine([vector(x), vector(y), vector(z)], point))
  expect pose.is_within(minus(second.to_world(seen), first.to_world(point)), 3)
}

test "the ends of the world are far apart" {
  expect are_far_apart(Pose.new([max_coordinate; 3]), Pose.new([-max_coordinate; 3]))
}
