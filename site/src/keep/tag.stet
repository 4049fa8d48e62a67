// Each version of a creature is stored in a file of its own, whose key says which it is. So no tab
// writes over another's work, and the order in which they write makes no difference.

pub const folder = "wardrobe/"

// `born` is when it became yours, in milliseconds. `tab` tells apart two that were born together.
pub data Id { born: Size, tab: Text }

// Of two versions, the one that a person changed later wins, however much the other has knitted. If
// they have the same change, the one with more `progress` wins, and `tab`, which made the version,
// settles a tie.
//
// `progress` is the stitches and turns since the sheet was last changed, in whichever tabs they
// were knitted. So there are three ways to make a version:
// - A change to the sheet is later, and its progress starts from 0.
// - A name is later too, but leaves the knitting as it was, so its progress carries on.
// - Knitting only adds progress, so it never wins over a change or a name.
pub data Version { changed: Size, progress: Size = 0, tab: Text }

pub fn Version.renamed(self, changed: Size, tab: Str) -> Version {
  Version { changed, progress: @progress, tab }
}

pub fn Version.knitted_on(self, stitches_and_turns: Int, tab: Str) -> Version {
  Version { changed: @changed, progress: @progress + stitches_and_turns, tab }
}

pub fn Version.is_before(self, other: Version) -> Bool {
  if @changed != other.changed { return @changed < other.changed }
  if @progress != other.progress { return @progress < other.progress }
  @tab < other.tab
}

pub data Tag { id: Id, version: Version }

pub fn Id.text(self) -> Text { "{@born}/{@tab}" }

pub fn Tag.key(self) -> Text {
  "{folder}{@id.text()}/{@version.changed}/{@version.progress}/{@version.tab}"
}

pub fn Tag.parse(key: Str) -> Tag? {
  [born, first_tab, changed, progress, tab] =
    (try key.strip_prefix(folder)).split('/').list() else return none
  tag = Tag {
    id: Id { born: try number(born), tab: first_tab },
    version: Version { changed: try number(changed), progress: try number(progress), tab },
  }

  if tag.key() == key { tag } else { none }
}

fn number(text: Str) -> Size? { Size.of(try text.to_int()) }

test "a tag is read back from its key, and any other key is passed over" {
  tag = Tag {
    id: Id { born: 5, tab: "a-1" },
    version: Version { changed: 17, progress: 3, tab: "b" },
  }

  expect tag.key() == "wardrobe/5/a-1/17/3/b" and Tag.parse(tag.key()) == tag
  expect Tag.parse(
    each("wardrobe/5/a/17", "wardrobe/5/a/-1/3/b", "wardrobe/05/a/1/3/b", "5/a/1/3/b")
  ) is none
}
