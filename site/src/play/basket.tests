import shading { vec2 }

test "the basket never empties, and never gives the same color twice running" (seed: u16) {
  var basket = Basket(vec2(0, 0), seed), last: Yarn? = none
  for _ in 0..40 {
    ball = basket.pick(100, last)
    expect ball.yarn.color != last?.color and ball.length >= shortest_ball
    expect basket.on_top.size == balls_on_top
    last = ball.yarn
  }
}

test "a ball that's put back comes up again, with just the yarn that it had left" {
  var basket = Basket(vec2(0, 0), 1)
  var ball = basket.pick(400, none)
  ball.at = vec2(300, 0)
  ball.unwind_to(77)
  basket.put_back(ball)
  for _ in 0..40 { basket.step(0.05) }
  _ = basket.pick(400, none)

  again = basket.pick(77, none)
  expect (again.yarn, again.length) == (ball.yarn, 77)
}
