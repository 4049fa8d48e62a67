// The page's state, and what the pointer and the buttons do to it.
import shading { Vec2, vec2 }
import extra/gestures { Pointers }
import ../fit/gauge { Gauge }
import ../keep/tag { Id }
import ../play/album { Album, most_sheets }
import ../play/creatures { Species }
import ../play/knitter { TouchedBall }
import ../play/stage { Stage }
import ../play/world { World }
import ./cupboard
import ./echoes
import ./show_runner
import ./viewport

pub var world = World(:wide, 0)
pub var album = Album()
var latest_sheet = 0

pub var is_hurried = false
var has_begun = false
var pointers = Pointers.new()

// A pinch, or a drag while zoomed in, is only `looking`. That lasts until all of its fingers are
// lifted, so that the last one leaves no mark.
type Gesture = drag | touching_ball(TouchedBall) | looking

var gesture = Gesture.looking

// A finger waits this many milliseconds before it draws, in case it's the first of a pinch.
const pinch_delay = 150.0

var draw_time = 0.0

// The path that a person's crayon has taken while it waits, or before it has reached the paper.
var undrawn: List<Vec2> = []

// Where the crayon is while the keyboard has it, and how many cells an arrow moves it by.
pub var key_crayon: Vec2? = none
const key_stride: F32 = 8

// Moves everything on by one frame. The show doesn't leave an animal that's being studied.
pub fn advance(seconds: F32, is_being_studied: Bool) {
  // The window's shape isn't known until the first frame.
  if cupboard.looks > 0 and not replace(edit @has_begun, true) { begin() }

  for _ in 0..(if @is_hurried and not @world.is_dressed() { 4 } else { 1 }) {
    show_runner.step(seconds, edit @world)
    @world.step(seconds)
  }

  @album.step(seconds)
  if show_runner.is_over() and not is_being_studied { surprise() }
}

// If the wardrobe was slow to open, a person may have begun without it.
fn begin() {
  if @latest_sheet > 0 or @world.is_hand_drawn { return }
  last = cupboard.last_on_table()
  if last is some(id) and fetch(id) is some(sheet) {
    @world = sheet
  } else {
    @world = World(Stage.to_suit(viewport.size), 0, species: :octopus)
    show_runner.open_with(edit @world)
  }

  var others = List<World>()
  for id in cupboard.wardrobe.listed() {
    if others.size < most_sheets and id != last and fetch(id) is some(sheet) { others.push(sheet) }
  }

  @album = Album.of(others)
}

pub fn crayon_tip() -> Vec2? {
  show_runner.crayon_tip() else @key_crayon else @world.drawing.stroke.last()?.at
}

// ## The pointer

// A ball isn't taken until it's let go, since a touch may yet turn out to be a look around.
pub fn press(event: PointerEvent) {
  if event.button != 0 { return }
  leave_keys()
  @pointers.press(event)
  @undrawn.clear()
  @draw_time = event.time_stamp + if event.touch { pinch_delay } else { 0.0 }
  @gesture = if @pointers.count() > 1 {
    :looking
  } else if @world.ball_under(place_at(event.x, event.y)) is some(ball) {
    :touching_ball(ball)
  } else {
    :drag
  }
}

// A drag draws, unless the viewer has zoomed in, when it moves the table.
pub fn move(event: PointerEvent) {
  motion = @pointers.move(event) else return
  if viewport.is_zoomed() { @gesture = :looking }
  match @gesture {
    :touching_ball(_) => {}
    :drag => {
      if not is_crayon_down() {
        @undrawn.push(place_at(motion.x - motion.dx, motion.y - motion.dy))
      }

      @undrawn.push(place_at(motion.x, motion.y))
      if event.time_stamp >= @draw_time { draw() }
    }
    :looking => viewport.follow(motion)
  }
}

pub fn lift(event: PointerEvent) {
  draw()
  lift_crayon()
  at = place_at(event.x, event.y)
  is_tap = @pointers.lift(event)
  match replace(edit @gesture, :looking) {
    :drag => if is_tap { tap(at) }
    :touching_ball(ball) => @world.take_ball(ball)
    :looking => {}
  }

  keep()

  // A sheet that's brought back may zoom the table out, or be of the other shape.
  if place_at(event.x, event.y) != at { echoes.expect_after(event) }
}

pub fn cancel(event: PointerEvent) {
  @pointers.cancel(event)
  @gesture = :looking
  @undrawn.clear()
  if not show_runner.is_running() { @world.lift_crayon(:leave_as_line) }
  keep()
}

pub fn turn_wheel(event: PointerEvent) {
  viewport.follow(gestures.wheel(event, always_zooms: true))
}

fn place_at(x: F64, y: F64) -> Vec2 { viewport.place_at(@world.stage, x, y) }

fn tap(at: Vec2) {
  if @album.pick_under(at, @world.stage) is some(sheet) {
    change_to(sheet)
  } else {
    @world.tap(at)
    if @world.is_hand_drawn { show_runner.stop(edit @world) }
  }
}

fn change_to(sheet: World) {
  show_runner.stop(edit @world)
  finish_stroke()
  if @gesture is :touching_ball(_) { @gesture = :looking }
  var put_away = replace(edit @world, sheet)

  // It's lifted already, but a proof can't follow that through a var.
  put_away.lift_crayon(:color_in)
  if put_away.is_hand_drawn or @world.is_hand_drawn { cupboard.note_on_table(@world) }
  @album.lay_down(put_away)
  viewport.show_all()
}

// A slip on the cloth isn't drawing, so the show goes on.
fn draw() {
  if @undrawn.is_empty() { return }
  if not is_drawing() and not @world.drawing.body.sheet_meets(@undrawn) { return }
  show_runner.stop(edit @world)
  @world.drag_crayon(replace(edit @undrawn, []))
}

fn lift_crayon() {
  @undrawn.clear()
  finish_stroke()
}

pub fn finish_stroke() {
  if not show_runner.is_running() { @world.lift_crayon(:color_in) }
  keep()
}

// ## The keyboard

pub fn use_keys() -> ignorable Vec2 {
  at = @key_crayon else (@world.drawing.body.extent() / 2)
  @key_crayon = at
  at
}

pub fn leave_keys() {
  if @key_crayon.take() is not none { lift_crayon() }
}

// As a drag does, the arrows move the table if the viewer has zoomed in.
pub fn press_key(event: KeyEvent) {
  if event.ctrl or event.alt or event.meta { return }
  if way_of(event.key) is some(way) and not viewport.is_zoomed() {
    at = @world.stage.clamp(use_keys() + way * key_stride)
    @key_crayon = at
    if is_crayon_down() { draw_by_key(at) }
  } else if gestures.key(event, F64(viewport.size.x), F64(viewport.size.y)) is some(motion) {
    viewport.follow(motion)
  } else if event.key == " " {
    if not event.repeat { lower_or_lift(use_keys()) }
  } else if event.key == "Enter" {
    if not event.repeat { tap_by_key(use_keys()) }
  } else {
    return
  }

  event.prevent_default()
}

table way_of(key: Str) -> Vec2? {
  "ArrowLeft"  => vec2(-1, 0)
  "ArrowRight" => vec2(1, 0)
  "ArrowUp"    => vec2(0, -1)
  "ArrowDown"  => vec2(0, 1)
  else         => none
}

fn is_drawing() -> Bool {
  not show_runner.is_running() and not @world.drawing.stroke.is_empty()
}

fn is_crayon_down() -> Bool { is_drawing() or not @undrawn.is_empty() }

fn lower_or_lift(at: Vec2) {
  if is_crayon_down() or viewport.is_zoomed() { lift_crayon() } else { draw_by_key(at) }
}

fn draw_by_key(at: Vec2) {
  @undrawn.push(at)
  draw()
}

fn tap_by_key(at: Vec2) {
  lift_crayon()
  if not @world.tap_ball(at) { tap(at) }
  keep()
}

// ## The buttons

pub fn new_sheet(species: Species? = none) { change_to(blank_sheet(species)) }

fn blank_sheet(species: Species?) -> World {
  @latest_sheet += 1
  var sheet = World(Stage.to_suit(viewport.size), @latest_sheet, species: species)
  sheet.set_gauge(@world.gauge)
  sheet
}

pub fn surprise() {
  species = show_runner.next_species()
  new_sheet(species: species)
  show_runner.start(species, @world)
}

pub fn undo() {
  show_runner.stop(edit @world)
  @world.undo()
  keep()
}

pub fn set_gauge(gauge: Gauge) {
  @world.set_gauge(gauge)
  keep()
}

pub fn toggle_hurry() { @is_hurried = not @is_hurried }

// ## The wardrobe

pub fn choose(id: Id) {
  if cupboard.loans.id_of(@world) == id { return }
  small = @album.pick(sheet => cupboard.loans.id_of(sheet) == id)
  change_to(small else fetch(id) else return)
}

pub fn rename(id: Id, typed: Str) {
  keep()
  cupboard.rename(id, typed)
}

pub fn throw_away(id: Id) {
  cupboard.throw_away(id)
  catch_up()
}

// This follows whatever a person does, and comes before a sheet can leave the table.
fn keep() {
  has_changed = cupboard.loans.has_changed(@world) and @world.drawing.stroke.is_empty()
  cupboard.keep(@world)
  if has_changed { cupboard.note_on_table(@world) }
  for sheet in @album.sheets { cupboard.keep(sheet) }
}

// The sheets take turns, so that no frame has to wait for all three.
task keep_knitting {
  loop {
    for place in 0..most_sheets {
      await sleep(333ms)
      if @album.sheets.get(place) is some(sheet) { cupboard.keep(sheet) }
    }

    await sleep(333ms)
    cupboard.keep(@world)
  }
}

task follow_other_tabs {
  restart on cupboard.looks

  catch_up()
}

fn catch_up() {
  while @album.pick(sheet => cupboard.is_thrown_away(sheet)) is not none {}
  if cupboard.is_thrown_away(@world) {
    @world = blank_sheet(none)
    viewport.show_all()
  }

  cupboard.catch_up(edit @world)
  @album.revise((edit sheet) => cupboard.catch_up(edit sheet))
}

fn fetch(id: Id) -> World? {
  sheet = try cupboard.fetch(id, @latest_sheet + 1)
  @latest_sheet += 1
  sheet
}
