// One frame of a canvas's animation. For someone who has asked for less motion, the leaves lie
// still and each turn is a jump.

// A hidden tab gets no frames, and shouldn't skip ahead when it's shown again.
const longest_frame_ms = 250.0

pub type Frame { ms: F64, is_still: Bool }

pub fn next_frame() -> Frame {
  ms = await Window.next_frame()
  Frame { ms, is_still: Window.matches_media("(prefers-reduced-motion: reduce)") }
}

// The seconds on the clock that moves what's there only for show.
pub fn Frame.time(self) -> F64 {
  if @is_still { 0.0 } else { @ms / 1000.0 }
}

// How far to run the water on.
pub fn Frame.seconds_since(self, last: Frame) -> F64 {
  if @is_still { 1.0 } else { (@ms - last.ms).clamp(0.0, longest_frame_ms) / 1000.0 }
}
