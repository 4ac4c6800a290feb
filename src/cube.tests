// Returns every pose that rolling can reach.
pub fn all_poses() -> List<Pose> {
  var poses: List<Pose> = [Pose.upright()], done = 0
  while done < poses.size {
    for direction in Direction.all { poses.push_unique(poses[done].rolled(direction)) }
    done += 1
  }

  poses
}

test "opposite panels add up to seven" {
  panel = each(Panel.all)
  expect panel.number + opposite(panel).number == 7
}

test "rolling reaches a real cube's 24 poses, and none of their mirror images" {
  expect all_poses().size == 24
}

test "rolling back undoes a roll" (pose: Pose) {
  expect pose.rolled(:north).rolled(:south) == pose
  expect pose.rolled(:west).rolled(:east) == pose
}

test "four rolls in a line show four panels, and restore the pose" (pose: Pose, way: Direction) {
  var rolling = pose, seen = Set<Panel>()
  for _ in 0..4 {
    rolling = rolling.rolled(way)
    seen.add(rolling.bottom)
  }

  expect rolling == pose and seen.size == 4
}
