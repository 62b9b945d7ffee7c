// What is on the screen: the two fans' poses, which glide after the rig.
import ./fan { Layer }
import ./geometry { Pose }
import ./rig { Rig }
import ./secret

pub data Scene { back: Pose, front: Pose }

pub fn Scene.of_rig(rig: Rig) -> Scene { Scene { back: rig.pose(:back), front: rig.pose(:front) } }

pub fn Scene.pose(self, layer: Layer) -> Pose {
  if layer == :back { @back } else { @front }
}

pub fn Scene.toward(self, goal: Scene, share: F64) -> Scene {
  Scene { back: eased(@back, goal.back, share), front: eased(@front, goal.front, share) }
}

// Whether the fans lie on each other as they do in `other`, wherever the pair as a whole may be.
pub fn Scene.overlaps_like(self, other: Scene) -> Bool {
  (mine, theirs) = (@front_on_back(), other.front_on_back())
  mine.rivet.distance_to(theirs.rivet) < 1.0 and (mine.tilt - theirs.tilt).abs() < 0.1
}

fn Scene.front_on_back(self) -> Pose {
  Pose { rivet: @back.to_fan(@front.rivet), tilt: @front.tilt - @back.tilt }
}

// The last fraction of a dot is taken at once, so that a glide ends exactly at its goal.
fn eased(pose: Pose, goal: Pose, share: F64) -> Pose {
  turn = goal.tilt - pose.tilt
  if pose.rivet.distance_to(goal.rivet) < 0.3 and turn.abs() < 0.02 { return goal }
  Pose { rivet: pose.rivet.toward(goal.rivet, share), tilt: pose.tilt + turn * share }
}

test "a glide arrives exactly" {
  rig = Rig.apart(secret.Secret.from_seed(1))
  goal = Scene.of_rig(rig.aligned(:second).centered())
  var scene = Scene.of_rig(rig).toward(goal, 0.2)
  expect not scene.overlaps_like(goal) and Scene.of_rig(rig.aligned(:second)).overlaps_like(goal)
  for _ in 0..40 { scene = scene.toward(goal, 0.2) }
  expect scene == goal
}
