// The page's wardrobe, and the browser's storage behind it.
import browser
import page
import storage
import ../keep/hanger { Contents }
import ../keep/loans { Loans }
import ../keep/tag { Id, Tag, folder }
import ../keep/wardrobe { Wardrobe }
import ../play/world { World }

const table_key = "table"

pub var wardrobe = Wardrobe(page.uuid())
pub var loans = Loans()

// How many times the browser has been asked what it has. That takes longer the more there is, so
// it's only asked again if another tab has been busy.
pub var looks = 0
var is_stale = true
var is_unavailable = false

// Whether there may be something to store.
var is_due = false

// Whether there's something that the browser wouldn't store.
pub var is_refused = false

// What was last put on the table, until that's stored. It's empty for a sheet that isn't kept.
var unstored_table: Text? = none

live other_tabs = storage.watch(folder, on.outside_change: @is_stale = true)

fn now() -> Size { max(Clock.now().ms(), 0) }

pub fn keep(sheet: World) {
  @loans.keep(sheet, edit @wardrobe, now())
  if not @wardrobe.to_write().is_empty() { @is_due = true }
}

pub fn fetch(id: Id, sheet_number: Int) -> World? { @loans.fetch(id, @wardrobe, sheet_number) }
pub fn catch_up(edit sheet: World) { @loans.catch_up(edit sheet, @wardrobe) }
pub fn is_thrown_away(sheet: World) -> Bool { @loans.is_thrown_away(sheet, @wardrobe) }

pub fn name_of(sheet: World) -> Text {
  id = @loans.id_of(sheet) else return ""
  @wardrobe.hanger(id)?.name else ""
}

pub fn rename(id: Id, typed: Str) {
  @loans.rename(id, typed, edit @wardrobe, now())
  @is_due = true
}

pub fn throw_away(id: Id) {
  @wardrobe.change(id, :thrown_away, now())
  @is_due = true
}

pub fn note_on_table(sheet: World) {
  @unstored_table = @loans.id_of(sheet)?.text() else ""
  @is_due = true
}

pub fn last_on_table() -> Id? {
  stored = Storage.get(:local, table_key)
  @wardrobe.listed().first_where(id => id.text() == stored)
}

task stay_in_step {
  loop {
    await until @is_stale or @is_due
    if replace(edit @is_stale, false) {
      await read_files()
      @looks += 1
    }

    @is_due = false
    @is_refused = not await write_files()
  }
}

task try_again {
  run while @is_refused or @is_unavailable

  loop {
    await sleep(1s)
    if @is_unavailable { @is_stale = true }
    @is_due = true
  }
}

fn read_files() {
  listing = await Storage.files(folder)
  @is_unavailable = listing is none
  var files = Map<Tag, File>()
  for (key, file) in listing else return {
    if Tag.parse(key) is some(tag) { files[tag] = file }
  }

  @wardrobe.take_stock(files.keys())
  for tag in @wardrobe.to_read() {
    if await Files.read_bytes(files[tag]) is some(bytes) {
      @wardrobe.offer(tag, Contents.parse(bytes))
    } else {
      // Another tab may just have replaced it, so the version that's known will do till next time.
      @is_unavailable = true
      if not @wardrobe.has(tag.id) { @wardrobe.offer(tag, :unread) }
    }
  }
}

// Returns false if the browser refused anything.
fn write_files() -> Bool {
  if @unstored_table is some(id) and Storage.set(:local, table_key, id) { @unstored_table = none }
  var is_stored = @unstored_table is none
  for Tag { id, .. } in @wardrobe.to_write() {
    // There may be a later version by now.
    item = @wardrobe.items[id]
    tag = Tag { id, version: item.version }
    text = item.contents.text() else continue
    if await Storage.set_file(tag.key(), File([text], "creature.json")) {
      @wardrobe.note_written(tag)
    } else {
      is_stored = false
    }
  }

  for tag in @wardrobe.to_remove() {
    if await Storage.set_file(tag.key(), none) {
      @wardrobe.note_removed(tag)
    } else {
      is_stored = false
    }
  }

  is_stored
}

pub view Refusal() {
  if @is_refused {
    <p class="alert warning refusal" role="alert">
      "Your latest work can't be kept, as this browser won't store it. Still trying."
    </p>
  }
}
