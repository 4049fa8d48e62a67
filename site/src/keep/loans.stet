// Which of the wardrobe's creatures each sheet is, on the table or lying small. This keeps the two
// in step.
import ../play/keepsake { Keepsake }
import ../play/world { World }
import ./hanger { Hanger }
import ./tag { Id, Tag, Version }
import ./wardrobe { Wardrobe }

// Two tabs that knit side by side are never quite level, so one may be this many rows behind.
const rows_of_slack = 1

// The sheet was just like this version when it had these counts of its own. Whatever they've grown
// by since is what the wardrobe hasn't been told.
data Loan { id: Id, version: Version, changes_then: Int, stitches_and_turns_then: Int }

// Whether the sheet has the latest change, without which none of its knitting is stored.
spec fn Loan.is_current(self, wardrobe: Wardrobe) -> Bool {
  wardrobe.items.get(@id)?.version.changed == @version.changed
}

pub type Loans { by_sheet: Map<Int, Loan> = Map() }

pub fn Loans.new() -> Loans { Loans {} }

pub fn Loans.id_of(self, sheet: World) -> Id? { @by_sheet.get(sheet.sheet_number)?.id }

fn Loans.record(edit self, sheet: World, tag: Tag) {
  @by_sheet[sheet.sheet_number] = Loan {
    id: tag.id,
    version: tag.version,
    changes_then: sheet.changes,
    stitches_and_turns_then: sheet.stitches_and_turns(),
  }
}

// Whether a person has done something to it that the wardrobe hasn't been told of.
pub fn Loans.has_changed(self, sheet: World) -> Bool {
  sheet.is_hand_drawn and @by_sheet.get(sheet.sheet_number)?.changes_then != sheet.changes
}

// This is none unless the wardrobe can open it.
pub fn Loans.fetch(edit self, id: Id, wardrobe: Wardrobe, sheet_number: Int) -> World? {
  sheet = World.restored((try wardrobe.hanger(id)).keepsake, sheet_number)
  @record(sheet, Tag { id, version: wardrobe.items[id].version })
  sheet
}

// Tells the wardrobe how a sheet is now.
pub fn Loans.keep(edit self, sheet: World, edit wardrobe: Wardrobe, now: Size) {
  // A sheet that's only left out adds no creature, overwrites no later change, and brings back
  // nothing that was thrown away.
  spec loan = (old @by_sheet).get(sheet.sheet_number)
  claim if not old @has_changed(sheet) {
    every id, item in wardrobe.items {
      (old wardrobe.items).get(id) is some(before)
        and (identical(item, before)
          or (loan?.id == id
            and before.contents is :creature(_)
            and before.version.changed <= (loan?.version.changed else -1)))
    }
  }

  if not sheet.drawing.stroke.is_empty() { return }
  if not @has_changed(sheet) { return @keep_knitting(sheet, edit wardrobe) }

  if not sheet.drawing.body.is_empty() {
    id = @id_of(sheet) else wardrobe.new_id(now)
    hanger = Hanger { name: wardrobe.hanger(id)?.name else "", keepsake: sheet.keepsake() }
    @record(sheet, Tag { id, version: wardrobe.change(id, :creature(hanger), now) })
  } else if @by_sheet.swap_remove(sheet.sheet_number) is some(loan) {
    wardrobe.change(loan.id, :thrown_away, now)
  }
}

// The sheet's own count won't do for a version's progress, which must never go back. It does when a
// cardigan is dressed afresh, though nobody has changed it. So only what it has gained is added on.
fn Loans.keep_knitting(edit self, sheet: World, edit wardrobe: Wardrobe) {
  loan = copy (@by_sheet.get(sheet.sheet_number) else return)
  name = copy (wardrobe.hanger(loan.id) else return).name
  gained = sheet.stitches_and_turns() - loan.stitches_and_turns_then
  tag = Tag { id: loan.id, version: loan.version.knitted_on(gained, wardrobe.tab) }

  // The wardrobe may have a later change, or more knitting, from another tab.
  if gained == 0 or not wardrobe.wants(tag) { return }
  wardrobe.offer(tag, :creature(Hanger { name, keepsake: sheet.keepsake() }))
  @record(sheet, tag)
}

// A name is the one change that's made in the wardrobe and leaves the sheet as it is. So the
// sheet's version is renamed along with the wardrobe's, or its knitting would lose to the name from
// then on. Keep the sheets first, so that one that's out doesn't have to be fetched again for its
// new name.
pub fn Loans.rename(edit self, id: Id, typed: Str, edit wardrobe: Wardrobe, now: Size) {
  // Every sheet whose knitting could be stored still can.
  claim every number, loan in old @by_sheet {
    if loan.is_current(old wardrobe) { @by_sheet.get(number)?.is_current(wardrobe) == true }
  }

  before = wardrobe.items.get(id)?.version else return
  wardrobe.rename(id, typed, now)
  named = wardrobe.items[id].version

  // Each has its own progress, so if another tab is a little ahead, a sheet stays that far behind.
  for _, edit loan in @by_sheet {
    if loan.id == id and loan.version.changed == before.changed {
      loan.version = loan.version.renamed(named.changed, named.tab)
    }
  }
}

// A stroke that's being drawn will be the later change, so nothing interrupts it.
pub fn Loans.is_thrown_away(self, sheet: World, wardrobe: Wardrobe) -> Bool {
  @id_of(sheet) is some(id) and not wardrobe.has(id) and not @has_changed(sheet)
}

// Brings a sheet up to what another tab has done with its creature.
pub fn Loans.catch_up(edit self, edit sheet: World, wardrobe: Wardrobe) {
  loan = copy (@by_sheet.get(sheet.sheet_number) else return)
  hanger = wardrobe.hanger(loan.id) else return
  version = wardrobe.items[loan.id].version
  if @has_changed(sheet) or not loan.version.is_before(version) { return }
  if version.changed == loan.version.changed and not is_well_ahead(hanger.keepsake, sheet) {
    return
  }

  sheet = sheet.replaced_by(hanger.keepsake)
  @record(sheet, Tag { id: loan.id, version })
}

// An empty row is the one that casts off.
fn is_well_ahead(kept: Keepsake, sheet: World) -> Bool {
  work = kept.work else return false
  knitting = work.knitting else return false
  rows_here = sheet.outfit.worn()?.knitting.rows.size else 0
  knitting.rows.size > rows_here + rows_of_slack or knitting.rows.last()?.is_empty() == true
}
