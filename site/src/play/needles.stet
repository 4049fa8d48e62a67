// A pair of needles. Each sleeve has its own, with a ball that lies on the paper nearby.
import math { tau }
import shading { Vec2, direction, saturate }
import ../fit/body { Body }
import ../fit/pattern { Planned }
import ./leftovers { Leftover }

// The needles glide toward `latest`, their last stitch. `ball_number` is the ball's in the
// Knitting.
pub data Needles { at: Vec2, facing: Vec2, latest: Planned, ball: Leftover, ball_number: Int }

pub fn Needles.step(edit self, seconds: F32) {
  @at = @at.mix(@latest.at, saturate(seconds * 20))
  ahead = @latest.across.perpendicular().normalize_or_zero()
  @facing = @facing.mix(ahead, saturate(seconds * 12)).normalize() else ahead
  @ball.step(seconds)
}

// Tugs the ball to the nearest bare spot that none of the `others` has claimed. It stays where it
// is unless that brings it a good deal closer.
pub fn Needles.fetch_ball(edit self, body: Body, others: [Leftover]) {
  room = @ball.full_radius() + 4
  for ring in 3..16 {
    if F32(ring * 8 + 28) > (@ball.goal - @latest.at).length() { return }
    for turn in 0..16 {
      spot = @latest.at + direction(tau * F32(turn) / 16 + F32(@ball_number)) * F32(ring * 8)
      is_claimed = others.any(ball => (ball.goal - spot).length() < room + ball.full_radius())
      if not is_claimed and is_bare_paper(body, spot, room) {
        @ball.goal = spot
        return
      }
    }
  }
}

fn is_bare_paper(body: Body, spot: Vec2, room: F32) -> Bool {
  body.is_on_sheet(spot, inset: room / 2)
    and not body.covers(spot)
    and body.share_covered(spot, room) == 0
}
