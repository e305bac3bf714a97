// A disk's power supply, which the simulator can set to fail between any two writes. The failure
// passes up through whatever the node was doing, so the rest of that is never done.

pub data PowerCut {}

// With no `writes_left`, the power never fails.
pub data Power { writes_left: Size? = none }

pub fn Power.is_out(self) -> Bool { @writes_left == 0 }

// Call this before each write.
pub fn Power.spend(edit self) {
  claim fails == (old self).is_out()

  left = @writes_left else return
  @writes_left = Size.of(left - 1) else fail PowerCut {}
}
