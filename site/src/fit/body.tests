// The parts' tests share this.
fn dab(x: F32, y: F32, radius: F32) -> Dab { Dab { at: vec2(x, y), radius } }
