import shading { vec2 }
import ../play/world { World }
import ../testing/sheets { pass_time, sheet_with }

test name_from {
  "  Biscuit "                     => "Biscuit"
  "\u{a0}\t "                      => ""
  "   Sir Reginald Wigglebottom"   => "Sir Reginald Wigglebotto"
  "Sir Reginald Wigglebott Junior" => "Sir Reginald Wigglebott"
}

test "a letter with an accent, or an emoji, is one character of a name" {
  character = each("é", "e\u{301}", "🐙", "👩\u{200d}🚀")
  expect name_from(character.repeat(25)) == character.repeat(24)
}

fn worm() -> Hanger {
  var world = sheet_with([[vec2(40, 60), vec2(160, 60)]])
  world.tap(vec2(40, 60))
  pass_time(edit world, 5s)
  Hanger { name: "Wiggle \"W\"", keepsake: world.keepsake() }
}

test "what's written is read back" {
  contents = each(Contents.creature(worm()), :thrown_away)
  expect contents.text() is some(text) and Contents.parse(text) == contents
}

test "a file that's cut short anywhere is damaged" (share: u8) {
  text = json.encode(worm())
  expect Contents.parse(text.bytes[..text.size * share / 256]) == :damaged
}

test "if only its yarn can't be read, it still has its name and its sketch" {
  hanger = worm()
  text = json.encode(hanger).replace(`"length":`, `"length":-`)
  expect Contents.parse(text)
    == :creature(Hanger { ..hanger, keepsake: Keepsake { ..hanger.keepsake, work: none } })
}

test "whichever digit is altered, it's damaged or it ends up dressed" (place: u16, digit: u8) {
  set_time_limit(120s)
  var file = json.encode(worm()).into_bytes()

  // Most of the file is the drawing, so half of the tries are counted from its end.
  var at = if digit % 2 == 0 { file.size * place / 65_536 } else { file.size - 1 - place % 2500 }
  while at > 0 and not file[at].is_digit() { at -= 1 }
  file[at] = '0' + digit / 2 % 10
  :creature(hanger) = Contents.parse(file) else return
  var world = World.restored(hanger.keepsake, 1)
  while world.opening is :collared(_) and not world.is_dressed() {
    world.step(0.5)
    expect world.time < 120
  }
}
