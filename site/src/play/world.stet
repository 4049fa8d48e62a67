// Everything that's on the table. None of it is kept on the GPU, so it outlasts the loss of one.
import math { tau }
import shading { Vec2, smoothstep }
import ../fit/body { Dab }
import ../fit/gauge { Gauge }
import ../fit/packed_body { PackedBody }
import ../fit/pattern { Pattern }
import ./basket { Basket }
import ./creatures { Species }
import ./dance { Dance }
import ./drawing { Drawing }
import ./face { Face, Opening, likeliest_opening, opening_near }
import ./history { History, Step }
import ./keepsake { Keepsake, Sketch, Work }
import ./knitter { Knitter, TouchedBall }
import ./leftovers { Portion, add_up_to, without, yarn_in }
import ./needles { Needles }
import ./outfit { Outfit }
import ./stage { Stage }

// After a stroke, the needles wait for this many seconds in case another follows.
const patience = 1.5

// Each wave turns by whole tenths of a radian a second, so all of them repeat after this many
// seconds.
const animation_period = 100 * tau

// What becomes of a stroke, and any shape that it has closed, when the crayon is lifted.
pub type Ending = color_in | leave_as_line

// One sheet, with its creature and its basket.
// - `species` is the show's animal, if the sheet began as one.
// - It `is_hand_drawn` once a person has made a mark on it, and `is_played_with` once they've
//   placed its collar, or chosen or snipped a ball.
// - `changes` counts what's done to it, as opposed to what it does by itself.
// - A cardigan that comes back is among `cardigans_begun` again, so that it's drawn afresh.
// - The next cardigan isn't begun before `cast_on_time`.
// - An outgrown cardigan's yarn is counted in `history` for as long as Undo could bring it back,
//   and otherwise in `unraveled_yarn`.
pub type World {
  pub readonly stage: Stage,
  pub readonly sheet_number: Int,
  pub readonly species: Species? = none,
  pub readonly drawing: Drawing,
  pub readonly is_hand_drawn: Bool = false,
  pub readonly is_played_with: Bool = false,
  pub readonly changes: Int = 0,
  pub readonly basket: Basket,
  pub readonly gauge: Gauge = :plump,
  pub readonly outfit: Outfit = :bare,
  pub readonly cardigans_begun: Int = 0,
  pub readonly face: Face = Face {},
  pub readonly opening: Opening = :nowhere,
  pub readonly time: F64 = 0,
  cast_on_time: F64 = 0,
  history: History = History(),
  unraveled_yarn: List<Portion> = [],
}
  // All that a ball held when it was new is in the basket, at the needles, or has been knitted.
  claim every id: Int {
    @basket.lent(id)
      == (@outfit.worn()?.yarn_taken(id) else 0)
        + @history.yarn_taken(id)
        + yarn_in(@unraveled_yarn, id)
  }
  // So no ball gives more than it held, however often it's picked up, and for however many
  // cardigans.
  claim every id: Int { @yarn_used(id) <= @basket.first_length(id) }
  // A cardigan that's worn was planned for this very body, collar and gauge.
  claim if @outfit is :wearing(knitter) {
    @opening is :collared(collar)
      and identical(knitter.pattern, Pattern(@drawing.body, collar, @gauge))
  }
  // One that's outgrown has given its balls back.
  claim if @outfit is :unraveling(knitter) { knitter.needles.size == 0 }
  // Apart from Undo, nothing unravels a stitch without leaving a step that has all of them.
  claim every pub method except [undo] {
    if old @has_stitches() and @outfit is not :wearing(_) {
      @history.is_a_step_past(old @history)
        and @history.steps.last() is some(step)
        and identical((step.body, step.opening, step.gauge), old (@drawing.body, @opening, @gauge))
        and (step.knitter, old @outfit) is (some(kept), :wearing(worn))
        and kept.has_stitches_of(worn)
    }
  }
  // A step then stays as it is, until it's undone or there's no room for it.
  claim every pub method except [undo] {
    identical(@history, old @history) or @history.is_a_step_past(old @history)
  }
  claim every method {
    (old @basket.first_lengths).is_prefix_of(@basket.first_lengths)
  }
  // Nothing that happens later gives a sheet back to the show.
  claim every method {
    (@is_hand_drawn or not old @is_hand_drawn) and (@is_played_with or not old @is_played_with)
  }

// How much of a ball's yarn has gone into stitches, whether or not they've been unraveled since.
spec fn World.yarn_used(self, id: Int) -> Int {
  worn = @outfit.worn()?.knitting.yarn_used(id) else 0
  worn + @history.yarn_taken(id) + yarn_in(@unraveled_yarn, id)
}

// Whether all that each ball held can be found, and no more.
fn adds_up(basket: Basket, knitter: Knitter?, unraveled_yarn: [Portion]) -> Bool {
  claim if result {
    every id: Int {
      basket.lent(id) == (knitter?.yarn_taken(id) else 0) + yarn_in(unraveled_yarn, id)
    }
  }

  add_up_to(
    basket.portions() + (knitter?.portions() else []) + unraveled_yarn,
    basket.first_lengths,
  )
}

pub fn World.new(stage: Stage, sheet_number: Int, species: Species? = none) -> World {
  basket = Basket(stage.basket, sheet_number)
  World { stage, sheet_number, species, drawing: Drawing(stage, sheet_number), basket }
}

pub fn World.needles(self) -> List<Needles> { @outfit.worn()?.needles.values() else [] }

pub fn World.is_dressed(self) -> Bool { @outfit.worn()?.is_done() == true }

// This starts over every so often, since a frame is too short to change a large F32.
pub fn World.animation_time(self) -> F32 { F32(@time % animation_period) }

pub fn World.dance(self) -> Dance {
  Dance { center: @face.at, time: @animation_time(), reach: 6 * smoothstep(0.75, 1, @face.warmth) }
}

// The sheet is seen through the dance, and the cloth isn't.
fn World.place_seen_at(self, at: Vec2) -> Vec2 {
  if @drawing.body.is_on_sheet(at) { @dance().source_of(at) } else { at }
}

// ## What a person can do

pub fn World.press_crayon(edit self, dab: Dab) {
  @make_way_for_crayon()
  @drawing.press(dab)
}

// Whether a person's stroke is on the sheet, and hasn't ended. The show never draws on one that's
// hand drawn.
pub fn World.is_being_drawn_on(self) -> Bool { @is_hand_drawn and not @drawing.stroke.is_empty() }

// Whether a person's drag is only on the cloth, and isn't part of a stroke.
pub fn World.is_slip(self, path: [Vec2]) -> Bool {
  not @is_being_drawn_on() and not @drawing.body.sheet_meets(path)
}

// A person draws with this, where the show presses dabs of its own. A stroke only begins with a
// path that meets the paper, but then has all of that, so that it keeps its shape.
pub fn World.drag_crayon(edit self, path: [Vec2]) {
  // A slip on the cloth changes nothing.
  claim if old (@drawing.stroke.is_empty() and not @drawing.body.sheet_meets(path)) {
    identical(self, old self)
  }

  if @is_slip(path) { return }
  @make_way_for_crayon()
  for at in path { @drawing.press(@drawing.freehand_dab(@place_seen_at(at))) }
  @is_hand_drawn = true
}

fn World.make_way_for_crayon(edit self) {
  if @drawing.stroke.is_empty() { @record_step() }
  @start_over(patience)
}

pub fn World.lift_crayon(edit self, ending: Ending) {
  if @drawing.stroke.is_empty() { return }
  @start_over(patience)
  if ending == :color_in { @drawing.color_in() }
  @drawing.lift()
  @refit()
}

pub fn World.can_undo(self) -> Bool { not @history.steps.is_empty() }

pub fn World.undo(edit self) {
  claim if (old @history.steps).last() is some(step) {
    identical(@drawing.body, step.body)
      and identical(@history.steps[..], (old @history.steps)[..old @history.steps.size - 1])
  }

  // The type's own claims say that the cardigan fits.
  claim if (old @history.steps).last() is some(step) and step.knitter is some(kept) {
    @outfit is :wearing(knitter)
      and knitter.has_stitches_of(kept)
      and @opening is :collared(_)
      and identical(@opening, step.opening)
      and @gauge == step.gauge
  }

  // No yarn is wound back to be given again, and no animal becomes a person's own.
  claim every id: Int { @yarn_used(id) == old @yarn_used(id) }
  claim @is_hand_drawn == old @is_hand_drawn

  if not @can_undo() { return }
  @outgrow(patience)
  @drawing.lift()
  Step { body, opening, gauge, knitter, needles } = @history.pop()
  @basket.reserve(@history.ball_ids())
  @drawing.change_to(body)

  var back = knitter else return @refit()
  back.pick_up(needles, @drawing.body, edit @basket)
  (@opening, @gauge, @outfit) = (opening, gauge, :wearing(back))
  @cardigans_begun += 1
}

pub fn World.set_gauge(edit self, gauge: Gauge) {
  claim if gauge == old @gauge or not old @has_stitches() { identical(@history, old @history) }

  if gauge != @gauge { @start_over(0) }
  @gauge = gauge
}

pub fn World.ball_under(self, at: Vec2) -> TouchedBall? {
  (try @outfit.worn()).ball_under(at, @basket)
}

// Returns false if there's no ball there to choose or to snip.
pub fn World.tap_ball(edit self, at: Vec2) -> Bool {
  claim @is_played_with == (result or old @is_played_with)
  claim @is_hand_drawn == old @is_hand_drawn and identical(@history, old @history)

  @take_ball(@ball_under(at) else return false)
}

pub fn World.take_ball(edit self, ball: TouchedBall) -> ignorable Bool {
  claim @is_played_with == (result or old @is_played_with)
  claim @is_hand_drawn == old @is_hand_drawn and identical(@history, old @history)

  :wearing(knitter) = edit @outfit else return false
  if not knitter.take_ball(ball, @drawing.body, edit @basket) { return false }
  @is_played_with = true
  @changes += 1
  true
}

// A person taps with this, where the show only places a collar. A tap that colors in a patch leaves
// the collar alone, if there is one.
pub fn World.tap(edit self, at: Vec2) {
  claim @drawing.body.only_adds_patches_to(old @drawing.body)

  // Only coloring makes the sheet a person's own, but any tap that changes it is noticed.
  claim @is_hand_drawn == (old @is_hand_drawn or not identical(@drawing, old @drawing))
  claim identical(self, old self) or @is_hand_drawn or @is_played_with
  claim if identical(@drawing, old @drawing) and not old @has_stitches() {
    identical(@history, old @history)
  }

  if @drawing.body.with_tapped_patch_filled(@place_seen_at(at)) is some(filled) {
    @record_step()
    @start_over(patience)
    @drawing.change_to(filled)
    @is_hand_drawn = true
    if @opening is :collared(_) { return }
  }

  if @place_collar(at) { @is_played_with = true }
}

// Returns false if the place is off the body.
pub fn World.place_collar(edit self, at: Vec2) -> ignorable Bool {
  claim if not result or not old @has_stitches() { identical(@history, old @history) }

  collar = opening_near(@drawing.body, @dance().source_of(at)) else return false
  @start_over(0)
  @opening = :collared(collar)
  true
}

// A collar stays where it was put, for as long as there's some body under it.
fn World.refit(edit self) {
  proved require @outfit is not :wearing(_)

  if @opening is :collared(collar) and @drawing.body.covers(collar.at) { return }
  @opening = if likeliest_opening(@drawing.body) is some(guess) {
    :guessed(guess)
  } else {
    :nowhere
  }
}

// This comes before any change to the body, the collar or the gauge.
fn World.start_over(edit self, delay: F64) {
  if @has_stitches() { @record_step() }
  @outgrow(delay)
}

// Whether there are any to unravel.
fn World.has_stitches(self) -> Bool {
  claim if @outfit is :wearing(knitter) {
    result
      == (knitter.knitting.current.stitches.size > 0
        or any row in knitter.knitting.rows { row.stitches.size > 0 })
  }

  @outfit is :wearing(knitter) and knitter.stitches_made() > 0
}

// Begins a step for Undo, which takes the cardigan with it.
fn World.record_step(edit self) {
  var cardigan: Knitter? = none, needles = List<Needles>()
  if @has_stitches() and edit @outfit is :wearing(knitter) {
    needles = knitter.put_down(edit @basket)
    cardigan = knitter
    @outfit.outgrow()
  }

  step = Step { body: @drawing.body, opening: @opening, gauge: @gauge, knitter: cardigan, needles }
  @history.record(step, edit @unraveled_yarn)
  @basket.reserve(@history.ball_ids())
}

// A cardigan that no step has taken is gone for good.
fn World.outgrow(edit self, delay: F64) {
  if edit @outfit is :wearing(knitter) {
    knitter.put_down(edit @basket)
    @unraveled_yarn.append(knitter.portions())
    @outfit.outgrow()
  }

  @cast_on_time = @time + delay
  @changes += 1
}

// ## Time passing

pub fn World.step(edit self, seconds: F32) {
  @time += F64(seconds)
  @basket.step(seconds)
  if @outfit is :bare { @cast_on_if_ready() }
  @knit_or_unravel(seconds)

  sight = @drawing.stroke.last()?.at else @needles().min_by(pair => pair.latest.sleeve)?.at
  @face.step(seconds, @opening.place(), sight, @warmth())
}

fn World.cast_on_if_ready(edit self) {
  proved require @outfit is :bare

  is_ready = @time >= @cast_on_time and @drawing.stroke.is_empty()
  if is_ready and @opening is :collared(collar) {
    @outfit = :wearing(Knitter(@drawing.body, Pattern(@drawing.body, collar, @gauge)))
    @cardigans_begun += 1
  }
}

fn World.knit_or_unravel(edit self, seconds: F32) {
  match edit @outfit {
    :bare => {}
    :wearing(knitter) => knitter.step(seconds, @drawing.body, edit @basket)
    :unraveling(knitter) => if knitter.unravel(seconds) { @outfit = :bare }
  }
}

// The last of the warmth comes all at once, with the last stitch.
fn World.warmth(self) -> F32 {
  knitter = @outfit.worn() else return 0
  if knitter.is_done() { return 1 }
  0.7 * F32(knitter.stitches_made()) / F32(max(knitter.stitches_planned(), 1))
}

// ## Keeping and fetching

// How far the cardigan that's worn has got. A turn of the work counts, since casting off is one.
pub fn World.stitches_and_turns(self) -> Int {
  knitter = @outfit.worn() else return 0
  knitter.stitches_made() + knitter.knitting.rows.size
}

// How much is still on a ball, in the basket or at the needles.
spec fn World.yarn_left(self, id: Int) -> Int {
  @basket.yarn_left(id) + (@outfit.worn()?.yarn_left(id) else 0)
}

pub fn World.keepsake(self) -> Keepsake {
  // Keeping puts no yarn back on a ball.
  claim result.work is some(work) and every id: Int { work.yarn_left(id) <= @yarn_left(id) }

  sketch = Sketch {
    stage: @stage,
    crayon: @drawing.color,
    body: PackedBody(@drawing.body),
    collar: @opening.collar(),
    gauge: @gauge,
  }

  Keepsake { sketch, work: @work() }
}

// A cardigan that's being unraveled, or that Undo could bring back, is kept as if it had all gone.
fn World.work(self) -> Work {
  Work {
    basket: @basket.kept(),
    knitting: @outfit.worn()?.kept(),
    unraveled: @unraveled_yarn + @history.portions(),
  }
}

// If its work doesn't fit or doesn't add up, it has a new basket and no cardigan.
pub fn World.restored(kept: Keepsake, sheet_number: Int) -> World {
  // Nor does fetching. The type's own claims say that whatever comes back fits, and adds up.
  spec is_afresh = result.outfit is :bare
    and identical(result.basket, Basket(kept.sketch.stage.basket, sheet_number))
  claim is_afresh
    or (kept.work is some(work) and every id: Int { result.yarn_left(id) == work.yarn_left(id) })

  sketch = kept.sketch
  var world = World {
    stage: sketch.stage,
    sheet_number,
    drawing: Drawing.restored(sketch.unpack(), sketch.crayon),
    is_hand_drawn: true,
    basket: Basket(sketch.stage.basket, sheet_number),
    gauge: sketch.gauge,
    opening: if sketch.collar is some(collar) { :collared(collar) } else { :nowhere },
  }

  world.refit()
  if kept.work is some(work) and world.with_work(work) is some(resumed) { world = resumed }
  world.face.step(1, world.opening.place(), none, world.warmth())
  world
}

// The same sheet, as another tab left it. Its counts go on, so that it's drawn afresh.
pub fn World.replaced_by(take self, kept: Keepsake) -> World {
  var world = World.restored(kept, @sheet_number)
  world.drawing.carry_on_from(@drawing)
  (world.cardigans_begun, world.face, world.time) = (@cardigans_begun + 1, @face, @time)

  // Undo doesn't reach back past a drawing that was changed somewhere else.
  if world.drawing.body != @drawing.body { return world }

  // Nor past a change that knew nothing of its cardigans, whose yarn may be back on the balls.
  rest = without(world.unraveled_yarn, @history.portions()) else return world
  world.basket.reserve(@history.ball_ids())
  World { ..world, history: @history, unraveled_yarn: rest }
}

fn World.with_work(self, work: Work) -> World? {
  proved require @history.steps.is_empty()

  basket = try Basket.restored(work.basket, @stage.basket)
  var knitter: Knitter? = none
  if work.knitting is some(knitting) {
    pattern = Pattern(@drawing.body, try @opening.collar(), @gauge)
    knitter = try Knitter.restored(knitting, @drawing.body, pattern, basket.center)
  }

  if not adds_up(basket, knitter, work.unraveled) { return none }
  outfit: Outfit = if take knitter is some(resumed) { :wearing(resumed) } else { :bare }
  World { ..self, basket, outfit, unraveled_yarn: work.unraveled }
}
