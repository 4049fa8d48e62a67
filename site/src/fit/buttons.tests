import ./body { Dab }

fn buttons_toward(foot: Vec2, radius: F32) -> List<Button> {
  var body = Body(200, 200)
  body.paint(Dab { at: vec2(50, 30), radius }, Dab { at: foot, radius })
  place_buttons(body, Pattern(body, Dab { at: vec2(50, 30), radius: 13 }, :plump))
}

test "buttons run straight down an upright body, and follow one that leans" {
  expect buttons_toward(vec2(50, 170), 16).map(button => button.at.x) == [50, 50, 50, 50, 50, 50]
  leaning = buttons_toward(vec2(160, 140), 16)
  expect leaning.size >= 3 and leaning.all(button => (button.at.x - button.at.y - 20).abs() < 11)
}

test "a thin body has no room for buttons" { expect buttons_toward(vec2(50, 170), 7).is_empty() }
