// The words above the table: a title, what to do next, and the count of the latest row.
import ../keep/hanger { title_for }
import ../play/knitter { Knitter }
import ../play/notation
import ../play/world { World }
import ./cupboard
import ./keys
import ./session
import ./show_runner
import ./viewport

pub view Heading() {
  live tally = tally_of(session.world)
  live controls = controls_hint(keys.crayon_tip is not none, viewport.is_zoomed())

  <header>
    <div>
      <h1>"Cardigan for {wearer(session.world)}"</h1>
      <p class="muted" role="status">
        {@controls else hint(session.world, show_runner.crayon_tip() is not none)}
      </p>
    </div>
    if @tally is some((label, figures)) {
      <p class="tally"><span class="muted">{label}</span><strong>{figures}</strong></p>
    }
  </header>
}

fn wearer(world: World) -> Text {
  if world.species is some(species) and not world.is_hand_drawn { return species.title }
  title_for(cupboard.name_of(world))
}

// The usual hints take it that a drag draws.
table controls_hint(uses_keys: Bool, is_zoomed: Bool) -> Text? {
  true  | false => "Arrows move, Space starts or stops drawing, and Enter taps."
  true  | true  => "Arrows look around, and 0 zooms out."
  false | true  => "Drag to look around, or zoom out to draw."
  false | false => none
}

fn hint(world: World, is_drawing_itself: Bool) -> Text {
  if is_drawing_itself { return "Here comes somebody who's feeling the cold." }
  if world.opening is :nowhere {
    return "Drag to draw a creature. A closed shape is colored in."
  }

  if world.opening is :guessed(_) {
    return "Add limbs, then tap its head. The collar goes round the face."
  }

  if not world.is_dressed() { return "Tap a ball to change yarn, or drag to add a limb." }
  if world.outfit.worn()?.stitches_made() == 0 {
    return "It's all face! Draw it something to dress."
  }

  "Snug at last. Draw another limb, or tap for a new collar."
}

fn tally_of(world: World) -> (Text, Text)? {
  knitter = try world.outfit.worn()
  if knitter.is_done() { return ("Cast off", totals(knitter)) }
  ("Row {knitter.knitting.rows.size}", notation.arithmetic(try knitter.knitting.rows.last()))
}

fn totals(knitter: Knitter) -> Text {
  meters = F64(knitter.knitting.balls.sum(ball => ball.length - ball.left)) / 100
  "{knitter.stitches_made().with_noun("stitch", "stitches")}, {meters.to_fixed(1)} m of yarn"
}
