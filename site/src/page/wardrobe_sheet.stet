// A dialog with all of a person's creatures.
import icons { Icon }
import widgets/dialog
import ../keep/hanger { longest_name, title_for }
import ../keep/tag { Id }
import ./cupboard { Refusal }
import ./dialogs
import ./echoes
import ./picture { Picture }
import ./session

pub view WardrobeSheet(on.close) {
  live listed = cupboard.wardrobe.listed()

  <dialog.Dialog
    class="wardrobe"
    aria-label="Your wardrobe"
    on.pointerup={echoes.expect_after(event)}
    on.close={on.close()}
  >
    <header class="row">
      <h2>"Your wardrobe"</h2>
      <button class="end" on.click={on.close()}>"Close"</button>
    </header>
    <Refusal/>
    <div id="rail" tabindex="-1">
      if not @listed.is_empty() {
        <ul>
          for id in @listed key id.text() { <Peg id={id}/> }
        </ul>
      } else if cupboard.looks > 0 {
        <p class="empty">
          "Every creature that you draw is kept here, with its cardigan. There are none yet."
        </p>
      }
    </div>
  </dialog.Dialog>
}

view Peg(id: Id) {
  live name = cupboard.wardrobe.hanger(id)?.name
  live title = @name.map(given => title_for(given)) else "Damaged creature"

  // The name as it's being typed, which may have spaces at its ends.
  var draft: Text? = none

  action ask_to_throw_away() {
    skip if running

    is_sure = await dialog.confirm(
      "Throw away {@title}?",
      detail: "It can't be brought back.",
      accept: "Yes, throw it away",
      decline: "No, keep it",
      is_destructive: true,
    )
    if is_sure {
      session.throw_away(id)
      Window.focus("rail")
    }
  }

  <li class="card">
    if @name is some(name) {
      <button class="plain choose" on.click={dialogs.choose(id)}>
        <Picture id={id}/>
        <strong>{@title}</strong>
      </button>
      <input
        aria-label="Name, of up to {longest_name} characters"
        placeholder="Give it a name"
        autocomplete="off"
        value={@draft else name}
        on.input={
          @draft = value
          session.rename(id, value)
        }
        on.keydown.enter={@draft = none}
        on.blur={@draft = none}
      />
    } else {
      <div class="damaged">
        <strong>{@title}</strong>
        <small class="muted">"It can't be opened."</small>
      </div>
    }
    <button class="ghost" aria-label="Throw away {@title}" on.click={ask_to_throw_away()}>
      <Icon name={icons.trash_2}/>"Throw away"
    </button>
  </li>
}
