// A camera for a test, which knows that its eye is apart from its target.
pub fn camera_at(eye: Vector, target: Vector, fov: F64, width: Int, height: Int) -> Camera {
  Camera.aimed(eye, target, fov, width, height) else panic("they're apart")
}

expect Camera.aimed(geometry.up, geometry.up, 90.0, 1, 1) is none
