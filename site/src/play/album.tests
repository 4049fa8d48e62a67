import ../fit/body { Dab }

test "the two latest sheets are laid down, and a blank one isn't" {
  var album = Album()
  for number in 0..4 {
    var sheet = World(:wide, number)
    if number < 3 { sheet.press_crayon(Dab { at: vec2(50, 50), radius: 9 }) }
    sheet.lift_crayon(:leave_as_line)
    album.lay_down(sheet)
  }

  expect album.pick_under(vec2(50, 50), :wide) is none
  expect album.pick_under(vec2(-50, 100), :wide)?.sheet_number == 1
  expect album.sheets.map(sheet => sheet.sheet_number) == [2]
}

test "the show's animals make way first, and never push out a person's creature" {
  var album = Album(), lying = List<List<Int>>()
  for number, is_by_hand in [true, false, false, true, false, true] {
    var sheet = World(:wide, number)
    sheet.press_crayon(Dab { at: vec2(50, 50), radius: 9 })
    if is_by_hand { sheet.drag_crayon([vec2(90, 50)]) }
    sheet.lift_crayon(:leave_as_line)
    album.lay_down(sheet)
    lying.push(album.sheets.map(small => small.sheet_number))
  }

  expect lying == [[0], [1, 0], [2, 0], [3, 0], [3, 0], [5, 3]]
}
