// The latest version of each creature that this tab knows of, and what the browser has yet to be
// told.
import ./hanger { Contents, Hanger, name_from }
import ./tag { Id, Tag, Version }

pub data Item { version: Version, contents: Contents }

// `tab` is unlike any other tab's. `stored` are the files that the browser was last known to have.
pub type Wardrobe {
  pub readonly tab: Text,
  pub readonly items: Map<Id, Item> = Map(),
  pub readonly stored: List<Tag> = [],
}
  // Nothing is pushed out, and nothing goes back to how it was before.
  claim every method except [take_stock] {
    every id, item in old @items {
      @items.get(id) is some(now) and not now.version.is_before(item.version)
    }
  }

pub fn Wardrobe.new(tab: Str) -> Wardrobe { Wardrobe { tab } }

pub fn Wardrobe.hanger(self, id: Id) -> read Hanger? {
  if @items.get(id) is some(item) and item.contents is :creature(hanger) { hanger } else { none }
}

// What it shows, damaged or not, newest first.
pub fn Wardrobe.listed(self) -> List<Id> {
  @items.keys().filter(id => @has(id)).sorted_by(id => (-id.born, id.tab[..]))
}

pub fn Wardrobe.has(self, id: Id) -> Bool {
  @items.get(id) is some(item) and item.contents is not :thrown_away
}

// ## What a person does

// Whatever the clock says, a new creature is newer than the others.
pub fn Wardrobe.new_id(self, now: Size) -> Id {
  var born = now
  for id, _ in @items { born = max(born, id.born + 1) }
  Id { born, tab: @tab }
}

// Likewise, a change or a name is later than the version that it replaces.
fn Wardrobe.time_of_change(self, id: Id, now: Size) -> Size {
  if @items.get(id) is some(item) { max(now, item.version.changed + 1) } else { now }
}

pub fn Wardrobe.change(edit self, id: Id, take contents: Contents, now: Size) -> ignorable Version {
  claim identical(@items.get(id), some(Item { version: result, contents: old contents }))
  claim every other, item in old @items {
    if other == id {
      item.version.changed < result.changed
    } else {
      identical(@items.get(other), some(item))
    }
  }

  version = Version { changed: @time_of_change(id, now), tab: @tab }
  @items[id] = Item { version, contents }
  version
}

// If a sheet may be out, use `Loans.rename`, which keeps that in step.
pub fn Wardrobe.rename(edit self, id: Id, typed: Str, now: Size) {
  // As with any change, the others are left alone, and a new name is later than the old.
  claim every other, item in old @items {
    identical(@items.get(other), some(item))
      or (other == id
        and @items.get(id) is some(named)
        and item.version.changed < named.version.changed)
  }

  hanger = @hanger(id) else return
  name = name_from(typed)
  if name == hanger.name { return }
  version = @items[id].version.renamed(@time_of_change(id, now), @tab)
  @items[id] = Item { version, contents: :creature(Hanger { ..hanger, name }) }
}

// ## What the browser has

// Takes in a version, unless a later one is known.
pub fn Wardrobe.offer(edit self, tag: Tag, take contents: Contents) {
  claim @items.get(tag.id) is some(item) and not item.version.is_before(tag.version)
  claim every id, item in old @items {
    if id != tag.id or tag.version.is_before(item.version) { identical(@items.get(id), some(item)) }
  }

  if @wants(tag) { @items[tag.id] = Item { version: tag.version, contents } }
}

pub fn Wardrobe.wants(self, tag: Tag) -> Bool {
  item = @items.get(tag.id) else return true
  item.version.is_before(tag.version) or (item.version == tag.version and item.contents is :unread)
}

// A creature whose files have all gone was thrown away by a tab that had no room to leave a note.
// If a person has changed it here since it was stored, that may have come later, so it stays.
pub fn Wardrobe.take_stock(edit self, take stored: List<Tag>) {
  claim every id, item in old @items {
    identical(@items.get(id), some(item))
      or ((any tag in old @stored { tag.id == id and tag.version.changed == item.version.changed })
        and every tag in @stored { tag.id != id })
  }

  for before in replace(edit @stored, stored) {
    is_unchanged = @items.get(before.id)?.version.changed == before.version.changed
    if is_unchanged and not @stored.any(tag => tag.id == before.id) {
      _ = @items.swap_remove(before.id)
    }
  }
}

pub fn Wardrobe.to_read(self) -> List<Tag> {
  @stored.filter(tag => @wants(tag) and not @is_superseded(tag))
}

pub fn Wardrobe.to_write(self) -> List<Tag> {
  @items
    .map((id, item) => Tag { id, version: item.version })
    .filter(tag => not @stored.has(tag) and not @is_superseded(tag))
}

// What's thrown away doesn't wait for its note to be stored, since the browser may be full.
pub fn Wardrobe.to_remove(self) -> List<Tag> {
  // A creature's last file is never removed, unless the creature has been thrown away.
  claim every tag in result {
    (any later in @stored { later.id == tag.id and tag.version.is_before(later.version) })
      or (@items.get(tag.id) is some(item) and item.contents is :thrown_away)
  }

  @stored.filter(tag => @is_superseded(tag) or @was_thrown_away(tag))
}

pub fn Wardrobe.note_written(edit self, tag: Tag) { @stored.push(tag) }
pub fn Wardrobe.note_removed(edit self, tag: Tag) { @stored.retain(other => other != tag) }

fn Wardrobe.is_superseded(self, tag: Tag) -> Bool {
  @stored.any(other => other.id == tag.id and tag.version.is_before(other.version))
}

fn Wardrobe.was_thrown_away(self, tag: Tag) -> Bool {
  @items.get(tag.id) is some(item)
    and item.contents is :thrown_away
    and tag.version.is_before(item.version)
}
