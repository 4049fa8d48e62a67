import ../fit/body { Dab }

test "the two latest sheets are kept, and a blank one isn't" {
  var album = Album()
  for number in 0..4 {
    var sheet = World(:wide, number)
    if number < 3 { sheet.press_crayon(Dab { at: vec2(50, 50), radius: 9 }) }
    album.keep(sheet)
  }

  expect album.pick_under(vec2(50, 50), :wide) is none
  expect album.pick_under(vec2(-50, 100), :wide)?.sheet_number == 1
  expect album.sheets.map(sheet => sheet.sheet_number) == [2]
}
