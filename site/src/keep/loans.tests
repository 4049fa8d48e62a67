import shading { vec2 }
import ../fit/gauge { Gauge }
import ../testing/sheets { draw, egg, knit_until, pass_time }
import ./wardrobe { Disk }

// A tab, with just the sheet that's on its table.
data Table { sheet: World, wardrobe: Wardrobe, loans: Loans = Loans() }

fn Table.new(tab: Str = "first") -> Table {
  Table { sheet: World(:wide, 0), wardrobe: Wardrobe(tab) }
}

fn Table.keep(edit self, edit disk: Disk, now: Size) {
  @loans.keep(@sheet, edit @wardrobe, now)
  disk.sync(edit @wardrobe)
  @loans.catch_up(edit @sheet, @wardrobe)
}

fn Table.opened_on(disk: Disk, tab: Str = "later") -> Table {
  var table = Table(tab: tab)
  disk.read_into(edit table.wardrobe)
  table.sheet =
    table.loans.fetch(table.wardrobe.listed()[0], table.wardrobe, 1) else panic("it's damaged")
  table
}

const limb = [vec2(180, 120), vec2(180, 20)]

// Both have the egg, which has just been given its collar.
fn two_tables(edit disk: Disk) -> (Table, Table) {
  var first = Table()
  draw(edit first.sheet, egg())
  first.sheet.tap(vec2(180, 120))
  first.keep(edit disk, 1)
  (first, Table.opened_on(disk))
}

test "a sheet is kept once its first stroke is finished, until Undo empties it" {
  var disk = Disk {}, table = Table()
  table.sheet.set_gauge(:fine)
  table.keep(edit disk, 1)
  table.sheet.drag_crayon([vec2(50, 50)])
  table.keep(edit disk, 2)
  expect disk.files.size == 0

  table.sheet.lift_crayon(:color_in)
  table.keep(edit disk, 3)
  table.loans.rename(table.wardrobe.listed()[0], "Dot", edit table.wardrobe, 4)
  draw(edit table.sheet, limb)
  table.keep(edit disk, 5)
  expect table.wardrobe.listed().map(id => table.wardrobe.hanger(id)?.name) == [some("Dot")]

  for _ in 0..2 { table.sheet.undo() }
  table.keep(edit disk, 6)
  expect table.wardrobe.listed().is_empty()
  draw(edit table.sheet, limb)
  table.keep(edit disk, 7)
  expect table.wardrobe.listed().map(id => (id.born, table.wardrobe.hanger(id)?.name))
    == [(7, some(""))]
}

test "a tab that knits on, and hasn't heard, doesn't overwrite a change" {
  var disk = Disk {}
  var (idle, busy) = two_tables(edit disk)
  draw(edit busy.sheet, limb)
  busy.keep(edit disk, 2)
  pass_time(edit idle.sheet, 5s)
  idle.loans.keep(idle.sheet, edit idle.wardrobe, 3)
  disk.write_from(edit idle.wardrobe)
  disk.tidy_for(edit idle.wardrobe)
  expect Table.opened_on(disk).sheet.drawing.body == busy.sheet.drawing.body

  // Once it hears, it follows, and its Undo can't take the limb away.
  idle.keep(edit disk, 4)
  expect idle.sheet.drawing.body == busy.sheet.drawing.body and not idle.sheet.can_undo()
}

test "nor does it bring back what was thrown away" {
  var disk = Disk {}
  var (idle, busy) = two_tables(edit disk)
  busy.wardrobe.change(busy.wardrobe.listed()[0], :thrown_away, 2)
  disk.is_full = each(false, true)
  busy.keep(edit disk, 2)
  disk.is_full = false
  pass_time(edit idle.sheet, 5s)
  idle.keep(edit disk, 3)
  expect idle.loans.is_thrown_away(idle.sheet, idle.wardrobe)
  pass_time(edit idle.sheet, 5s)
  idle.keep(edit disk, 4)
  expect disk.files.all((_, contents) => contents == :thrown_away)
}

test "a stroke that's under way outlasts another tab's change, and then stands" {
  var disk = Disk {}
  var (slow, quick) = two_tables(edit disk)
  slow.sheet.drag_crayon([vec2(20, 20)])
  draw(edit quick.sheet, limb)
  quick.keep(edit disk, 2)
  slow.keep(edit disk, 3)
  draw(edit slow.sheet, [vec2(60, 20)])
  slow.keep(edit disk, 4)
  body = Table.opened_on(disk).sheet.drawing.body
  expect body.covers(vec2(40, 20)) and not body.covers(vec2(180, 30))
}

test "a tab that's behind with the knitting puts no yarn back, but catches up and can still undo" {
  var disk = Disk {}
  var (behind, ahead) = two_tables(edit disk)
  pass_time(edit ahead.sheet, each(10s, 100s))
  ahead.keep(edit disk, 2)
  pass_time(edit behind.sheet, 1s)
  behind.keep(edit disk, 3)
  expect Table.opened_on(disk).sheet.keepsake() == ahead.sheet.keepsake()
  expect behind.sheet.keepsake() == ahead.sheet.keepsake() and behind.sheet.can_undo()
}

test "tabs that knit side by side leave each other alone until it's cast off, and then agree" {
  var disk = Disk {}
  var (one, other) = two_tables(edit disk)
  one.sheet.step(0.3)
  while not one.sheet.is_dressed() {
    expect (one.sheet.cardigans_begun, other.sheet.cardigans_begun) is (1, 0 | 1)
    pass_time(edit one.sheet, 1s)
    one.keep(edit disk, 2)
    pass_time(edit other.sheet, 1s)
    other.keep(edit disk, 2)
  }

  one.keep(edit disk, 2)
  expect one.sheet.keepsake() == other.sheet.keepsake()
}

test "a creature that's named while another tab is a little ahead is kept in its own stripes" {
  var disk = Disk {}
  var (table, ahead) = two_tables(edit disk)
  pass_time(edit ahead.sheet, 1s)
  ahead.keep(edit disk, 2)
  table.keep(edit disk, 2)
  table.loans.rename(table.wardrobe.listed()[0], "Biscuit", edit table.wardrobe, 3)
  pass_time(edit table.sheet, 100s)
  table.loans.keep(table.sheet, edit table.wardrobe, 4)
  disk.write_from(edit table.wardrobe)
  expect table.sheet.is_dressed()
  expect_kept_as_it_is(table, disk)
}

test "a creature that's dressed afresh is kept in its new cardigan" {
  var disk = Disk {}
  var (table, _) = two_tables(edit disk)
  pass_time(edit table.sheet, 100s)
  table.keep(edit disk, 2)
  for _, edit contents in disk.files {
    if edit contents is :creature(hanger) { hanger.keepsake.work = none }
  }

  table = Table.opened_on(disk)
  pass_time(edit table.sheet, 3s)
  table.keep(edit disk, 3)
  expect table.sheet.stitches_and_turns() > 0
  expect Table.opened_on(disk).sheet.keepsake() == table.sheet.keepsake()
}

// Keeping and fetching check that each ball's yarn adds up, and dress it afresh if it doesn't.
fn expect_kept_as_it_is(table: Table, disk: Disk) {
  expect Table.opened_on(disk).sheet.keepsake() == table.sheet.keepsake()
}

test "a cardigan that Undo brings back is kept, and another tab follows" {
  var disk = Disk {}
  var (table, other) = two_tables(edit disk)
  pass_time(edit table.sheet, each(5s, 100s))
  table.keep(edit disk, 2)
  before = copy table.sheet
  table.sheet.set_gauge(:chunky)
  table.keep(edit disk, 3)

  // The other tab gets ahead with the new cardigan, and this one takes that up.
  other.keep(edit disk, 3)
  pass_time(edit other.sheet, 100s)
  other.keep(edit disk, 4)
  table.keep(edit disk, 4)
  expect table.sheet.is_dressed()

  table.sheet.undo()
  table.keep(edit disk, 5)
  other.keep(edit disk, 5)
  expect_kept_as_it_is(table, disk)
  for sheet in [table.sheet, other.sheet] {
    expect sheet.gauge == :plump
      and sheet.outfit.worn()?.knitting.rows == before.outfit.worn()?.knitting.rows
  }
}

test "a ball that another tab has dug up comes back with only what's left on it" {
  var disk = Disk {}
  var (table, other) = two_tables(edit disk)
  knit_until(edit table.sheet, now => now.needles().any(pair => pair.ball.length > 200))
  ball = table.sheet.needles()[0].ball
  table.sheet.set_gauge(:fine)
  table.keep(edit disk, 2)
  other.keep(edit disk, 2)
  pass_time(edit other.sheet, 2s)
  dug_up = other.sheet.basket.on_top.first_where(it => it.id == ball.id) else panic("it's buried")
  is_chosen = each(false, true)
  if is_chosen { expect other.sheet.tap_ball(dug_up.at) }
  pass_time(edit other.sheet, 100s)
  other.keep(edit disk, 3)
  table.keep(edit disk, 3)
  balls = other.sheet.outfit.worn()?.knitting.balls else []
  used = balls.filter(it => it.id == ball.id).sum(it => it.length - it.left)
  expect (used > 0) == is_chosen

  table.sheet.undo()
  expect table.sheet.needles().map(pair => (pair.ball.id, pair.ball.length))
    == [(ball.id, ball.length - used)]
  pass_time(edit table.sheet, 100s)
  table.keep(edit disk, 4)
  expect table.sheet.is_dressed()
  expect_kept_as_it_is(table, disk)
}

test "Undo doesn't reach back past a change that knew nothing of its cardigan" {
  var disk = Disk {}
  var (table, unaware) = two_tables(edit disk)
  pass_time(edit table.sheet, 10s)
  table.sheet.set_gauge(:fine)
  table.keep(edit disk, 2)
  unaware.sheet.set_gauge(:chunky)
  unaware.keep(edit disk, 3)
  table.keep(edit disk, 3)
  expect table.sheet.gauge == :chunky and not table.sheet.can_undo()
  expect_kept_as_it_is(table, disk)
}

type Turn = limb | set_gauge(Gauge) | undo | wait(seconds: u8) | keep

test "whatever two tabs do and undo, each ball's yarn adds up" (turns: [(Bool, Turn); 12]) {
  set_time_limit(120s)
  var disk = Disk {}
  (first, second) = two_tables(edit disk)
  var tables = [first, second]
  for now, (is_first, turn) in turns {
    edit table = tables[Int(is_first)]
    match turn {
      :limb => draw(edit table.sheet, limb)
      :set_gauge(gauge) => table.sheet.set_gauge(gauge)
      :undo => table.sheet.undo()
      :wait(seconds) => pass_time(edit table.sheet, 1s * Int(seconds % 40))
      :keep => table.keep(edit disk, 2 + now)
    }

    pass_time(edit table.sheet, 1s)
    kept = table.sheet.keepsake()
    expect World.restored(kept, 7).keepsake() == kept
  }
}

type Errand = knit(tenths: u8) | name | choose_ball | set_gauge(Gauge) | reload

// As on the page, a tab only reads the files and catches up if another has written some. It may act
// before that news has reached it.
test "whatever two tabs do, one that has heard the news loses no stitch to a reload" (
  errands: [(Bool, Bool, Errand); 24],
) {
  set_time_limit(120s)
  var disk = Disk {}, has_news = [false, false]
  (first, second) = two_tables(edit disk)
  var tables = [first, second]
  for step, (is_first, is_slow_to_hear, errand) in errands {
    (here, now) = (Int(is_first), 2 + step)
    edit table = tables[here]
    if not is_slow_to_hear and replace(edit has_news[here], false) {
      disk.read_into(edit table.wardrobe)
      table.loans.catch_up(edit table.sheet, table.wardrobe)
    }

    match errand {
      :knit(tenths) => pass_time(edit table.sheet, 100ms * Int(tenths))
      :name => table.loans.rename(table.wardrobe.listed()[0], "{now}", edit table.wardrobe, now)
      :choose_ball => _ = table.sheet.tap_ball(table.sheet.basket.center)
      :set_gauge(gauge) => table.sheet.set_gauge(gauge)
      :reload => table = Table.opened_on(disk, tab: "{now}")
    }

    pass_time(edit table.sheet, 300ms)
    table.loans.keep(table.sheet, edit table.wardrobe, now)
    if not table.wardrobe.to_write().is_empty() { has_news[1 - here] = true }
    disk.write_from(edit table.wardrobe)
    disk.tidy_for(edit table.wardrobe)
    if not has_news[here] {
      expect Table.opened_on(disk).sheet.stitches_and_turns() >= table.sheet.stitches_and_turns()
    }
  }
}
