import shading { vec2 }
import ../fit/packed_body { PackedBody }
import ../play/keepsake { Keepsake, Sketch }

// The browser's files, which its tabs share.
pub data Disk { files: Map<Tag, Contents> = Map(), is_full: Bool = false }

// These are the steps of page/cupboard.stet, which other tabs may come between.
pub fn Disk.read_into(self, edit wardrobe: Wardrobe) {
  wardrobe.take_stock(@files.keys())
  for tag in wardrobe.to_read() { wardrobe.offer(tag, @files[tag]) }
}

pub fn Disk.write_from(edit self, edit wardrobe: Wardrobe) {
  if @is_full { return }
  for tag in wardrobe.to_write() {
    @files[tag] = wardrobe.items[tag.id].contents
    wardrobe.note_written(tag)
  }
}

pub fn Disk.tidy_for(edit self, edit wardrobe: Wardrobe) {
  for tag in wardrobe.to_remove() {
    _ = @files.swap_remove(tag)
    wardrobe.note_removed(tag)
  }
}

pub fn Disk.sync(edit self, edit wardrobe: Wardrobe) {
  @read_into(edit wardrobe)
  @write_from(edit wardrobe)
  @tidy_for(edit wardrobe)
}

// The wardrobe doesn't look inside, so only the name matters.
fn named(name: Str) -> Contents {
  body = PackedBody { runs: [], depths: [] }
  sketch = Sketch { stage: :wide, crayon: shading.black, body, collar: none, gauge: :plump }
  :creature(Hanger { name, keepsake: Keepsake { sketch, work: none } })
}

fn names_in(wardrobe: Wardrobe) -> List<Text> {
  wardrobe.listed().map(id => wardrobe.hanger(id)?.name else "damaged")
}

fn add(edit wardrobe: Wardrobe, name: Str, now: Size) -> ignorable Id {
  id = wardrobe.new_id(now)
  wardrobe.change(id, named(name), now)
  id
}

test "the newest is first, whatever is changed later and whatever the clock does" {
  var wardrobe = Wardrobe("tab")
  first = add(edit wardrobe, "z", 500)
  add(edit wardrobe, "y", 500)
  add(edit wardrobe, "x", 100)
  wardrobe.rename(first, " y ", 900)
  expect names_in(wardrobe) == ["x", "y", "y"] and wardrobe.listed()[2] == first
}

test "a creature can be thrown away to make room" {
  var disk = Disk {}, here = Wardrobe("here"), there = Wardrobe("there")
  id = add(edit here, "a", 1)
  disk.sync(edit here)
  disk.sync(edit there)
  disk.is_full = true
  here.change(id, :thrown_away, 2)
  disk.sync(edit here)
  expect disk.files.size == 0

  disk.is_full = false
  disk.sync(edit there)
  expect disk.files.size == 0 and there.listed().is_empty()
}

test "a later change stands, even if the files had gone before it could be stored" {
  var disk = Disk {}, here = Wardrobe("here"), there = Wardrobe("there")
  id = add(edit here, "a", 1)
  disk.sync(edit here)
  disk.sync(edit there)
  disk.is_full = true
  here.change(id, :thrown_away, 2)
  disk.sync(edit here)
  there.rename(id, "b", 3)
  disk.sync(edit there)
  expect names_in(there) == ["b"]
}

test "a file that the browser wouldn't hand over is asked for again, and a damaged one is left" {
  var wardrobe = Wardrobe("tab")
  tag = Tag { id: Id { born: 1, tab: "a" }, version: Version { changed: 1, tab: "a" } }
  wardrobe.take_stock([tag])
  wardrobe.offer(tag, :unread)
  expect wardrobe.to_read() == [tag] and names_in(wardrobe) == ["damaged"]
  wardrobe.offer(tag, :damaged)
  expect wardrobe.to_read() + wardrobe.to_write() + wardrobe.to_remove() == []
  expect names_in(wardrobe) == ["damaged"]
}

type Tab = Int where 0 <= it <= 2
type Pick = Int where 0 <= it <= 2

type Step =
  | draw
  | rename(Pick)
  | throw_away(Pick)
  | knit(Pick)
  | read
  | write
  | tidy
  | fill_or_empty

test "however three tabs' steps are shuffled, the last thing that a person did to each stands" (
  steps: [(Tab, Step); 60],
) {
  var disk = Disk {}
  var tabs = List.filled_by(3, number => Wardrobe("{number}"))
  var model = Map<Id, Text?>()
  for index, (number, step) in steps {
    edit tab = tabs[number]
    (now, name) = (index * 100, "{index}")
    match step {
      :draw => model[add(edit tab, name, now)] = name
      :rename(pick) => if tab.listed().get(pick) is some(id) {
        tab.rename(id, name, now)
        model[id] = name
      }
      :throw_away(pick) => if tab.listed().get(pick) is some(id) {
        tab.change(id, :thrown_away, now)
        model[id] = none
      }
      :knit(pick) => if tab.listed().get(pick) is some(id) {
        Item { version, contents } = copy tab.items[id]
        tab.offer(Tag { id, version: version.knitted_on(1, tab.tab) }, contents)
      }
      :read => disk.read_into(edit tab)
      :write => disk.write_from(edit tab)
      :tidy => disk.tidy_for(edit tab)
      :fill_or_empty => disk.is_full = not disk.is_full
    }
  }

  disk.is_full = false
  for _ in 0..2 {
    for edit tab in tabs { disk.sync(edit tab) }
  }

  var reloaded = Wardrobe("tab")
  disk.sync(edit reloaded)
  expect disk.files.size <= model.size
  for tab in tabs + [reloaded] {
    for id, name in model { expect tab.hanger(id)?.name == name }
  }
}
