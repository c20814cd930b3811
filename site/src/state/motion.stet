// Whether the camera glides or jumps.
import ../rules/glide { Glide, Pace }

// Someone who has asked for less motion arrives at once.
pub fn aimed(glide: Glide, goal: F64, pace: Pace) -> Glide {
  if Window.matches_media("(prefers-reduced-motion: reduce)") { return Glide(goal) }
  glide.toward(goal, pace)
}
