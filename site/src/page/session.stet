// The sheets that are on the table, and all that changes them. It keeps them in step with the
// wardrobe.
import shading { Vec2 }
import ../fit/gauge { Gauge }
import ../keep/tag { Id }
import ../play/album { Album, most_sheets }
import ../play/creatures { Species }
import ../play/knitter { TouchedBall }
import ../play/stage { Stage }
import ../play/world { Ending, World }
import ./cupboard
import ./show_runner
import ./viewport

pub var world = World(:wide, 0)
pub var album = Album()
pub var is_hurried = false
var latest_sheet = 0
var has_begun = false

// ## Time passing

// Moves everything on by one frame. The show doesn't leave an animal that's being studied.
pub fn advance(seconds: F32, is_being_studied: Bool) {
  // The window's shape isn't known until the first frame.
  if cupboard.looks > 0 and not replace(edit @has_begun, true) { begin() }

  for _ in 0..(if @is_hurried and not @world.is_dressed() { 4 } else { 1 }) {
    show_runner.step(seconds, edit @world)
    @world.step(seconds)
  }

  @album.step(seconds)
  if show_runner.is_over() and not is_being_studied { surprise() }
}

// If the wardrobe was slow to open, a person may have begun without it.
fn begin() {
  if @latest_sheet > 0 or @world.is_hand_drawn { return }
  last = cupboard.last_on_table()
  if last is some(id) and fetch(id) is some(sheet) {
    @world = sheet
  } else {
    @world = World(Stage.to_suit(viewport.size), 0, species: :octopus)
    show_runner.open_with(edit @world)
  }

  var others = List<World>()
  for id in cupboard.wardrobe.listed() {
    if others.size < most_sheets and id != last and fetch(id) is some(sheet) { others.push(sheet) }
  }

  @album = Album.of(others)
}

pub fn toggle_hurry() { @is_hurried = not @is_hurried }

// ## What a person does to the sheet

// Returns false for a slip on the cloth, which isn't drawing, so the show goes on. There's nothing
// to keep until the stroke has ended.
pub fn draw(path: [Vec2]) -> Bool {
  if @world.is_slip(path) { return false }
  show_runner.stop(edit @world)
  @world.drag_crayon(path)
  true
}

// The pointer finds a ball when it's pressed, and takes that. A `tap_by_key` finds its own.
pub type Deed =
  | end_stroke(Ending)
  | tap(Vec2)
  | take_ball(TouchedBall)
  | tap_by_key(Vec2)
  | set_gauge(Gauge)
  | undo

// All else that a person does to the sheet comes through here, so that it's kept.
pub fn carry_out(deeds: [Deed]) {
  for deed in deeds {
    match deed {
      :end_stroke(ending) => if @world.is_being_drawn_on() { @world.lift_crayon(ending) }
      :tap(at) => tap(at)
      :take_ball(ball) => @world.take_ball(ball)
      :tap_by_key(at) => if not @world.tap_ball(at) { tap(at) }
      :set_gauge(gauge) => @world.set_gauge(gauge)
      :undo => {
        show_runner.stop(edit @world)
        @world.undo()
      }
    }
  }

  keep(@world)
}

fn tap(at: Vec2) {
  if @album.pick_under(at, @world.stage) is some(sheet) {
    change_to(sheet)
  } else {
    @world.tap(at)
    if @world.is_hand_drawn { show_runner.stop(edit @world) }
  }
}

// ## Changing sheets

pub fn new_sheet(species: Species? = none) { change_to(blank_sheet(species)) }

pub fn surprise() {
  species = show_runner.next_species()
  new_sheet(species: species)
  show_runner.start(species, @world)
}

pub fn choose(id: Id) {
  if cupboard.loans.id_of(@world) == id { return }
  small = @album.pick(sheet => cupboard.loans.id_of(sheet) == id)
  change_to(small else fetch(id) else return)
}

// The sheets are kept first, since this one may push another off the table.
fn change_to(sheet: World) {
  show_runner.stop(edit @world)
  var put_away = replace(edit @world, sheet)
  put_away.lift_crayon(:color_in)
  keep(put_away)
  if put_away.is_hand_drawn or @world.is_hand_drawn { cupboard.note_on_table(@world) }
  @album.lay_down(put_away)
  viewport.show_all()
}

fn blank_sheet(species: Species?) -> World {
  @latest_sheet += 1
  var sheet = World(Stage.to_suit(viewport.size), @latest_sheet, species: species)
  sheet.set_gauge(@world.gauge)
  sheet
}

fn fetch(id: Id) -> World? {
  sheet = try cupboard.fetch(id, @latest_sheet + 1)
  @latest_sheet += 1
  sheet
}

// ## The wardrobe

pub fn rename(id: Id, typed: Str) {
  keep(@world)
  cupboard.rename(id, typed)
}

pub fn throw_away(id: Id) {
  cupboard.throw_away(id)
  catch_up()
}

// Tells the wardrobe of the sheet that a person has been using, and of the small ones.
fn keep(in_use: World) {
  has_changed = cupboard.loans.has_changed(in_use) and in_use.drawing.stroke.is_empty()
  cupboard.keep(in_use)
  if has_changed { cupboard.note_on_table(in_use) }
  for sheet in @album.sheets { cupboard.keep(sheet) }
}

// The sheets take turns, so that no frame has to wait for all three.
task keep_knitting {
  loop {
    for place in 0..most_sheets {
      await sleep(333ms)
      if @album.sheets.get(place) is some(sheet) { cupboard.keep(sheet) }
    }

    await sleep(333ms)
    cupboard.keep(@world)
  }
}

task follow_other_tabs {
  restart on cupboard.looks

  catch_up()
}

fn catch_up() {
  while @album.pick(sheet => cupboard.is_thrown_away(sheet)) is not none {}
  if cupboard.is_thrown_away(@world) {
    @world = blank_sheet(none)
    viewport.show_all()
  }

  cupboard.catch_up(edit @world)
  @album.revise((edit sheet) => cupboard.catch_up(edit sheet))
}
