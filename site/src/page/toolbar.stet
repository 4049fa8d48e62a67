// The buttons below the table.
import icons { Icon }
import extra/zoomable/buttons
import widgets/dialog
import ../fit/gauge { Gauge }
import ./dialogs
import ./pattern_sheet { PatternSheet }
import ./session
import ./viewport
import ./wardrobe_sheet { WardrobeSheet }

pub view Toolbar() {
  <footer>
    <button class="primary" on.click={session.new_sheet()}>
      <Icon name={icons.pencil}/>"Draw my own"
    </button>
    <button class="ghost" on.click={session.surprise()}>
      <Icon name={icons.sparkles}/>"Surprise me"
    </button>
    <button class="ghost" on.click={dialogs.open_wardrobe()}>
      <Icon name={icons.shirt}/>"Wardrobe"
    </button>
    <button
      class="ghost"
      disabled={not session.world.can_undo()}
      on.click={session.carry_out([:undo])}
    >
      <Icon name={icons.undo_2}/>"Undo"
    </button>
    <div class="segmented" role="group" aria-label="Stitch size">
      for gauge in Gauge.all {
        <button
          aria-pressed={gauge == session.world.gauge}
          on.click={session.carry_out([:set_gauge(gauge)])}
        >
          {gauge.label}
        </button>
      }
    </div>
    <button class="ghost" aria-pressed={session.is_hurried} on.click={session.toggle_hurry()}>
      <Icon name={icons.rabbit}/>"Hurry"
    </button>
    <button class="ghost" on.click={dialogs.open_pattern()}>
      <Icon name={icons.scroll_text}/>"Pattern"
    </button>
    <div class="zoom wide-only">
      <buttons.Buttons
        can_zoom_in={viewport.can_zoom_in()}
        can_zoom_out={viewport.is_zoomed()}
        on.zoom={viewport.zoom_by(value)}
      />
    </div>
  </footer>
  if dialogs.is_wardrobe_open { <WardrobeSheet on.close={dialogs.close_wardrobe()}/> }
  <dialog.ConfirmDialog/>
  if dialogs.pattern is some(rows) {
    <PatternSheet rows={rows} on.close={dialogs.close_pattern()}/>
  }
}
