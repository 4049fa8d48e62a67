// Each version of a creature is stored in a file of its own, whose key says which it is. So no tab
// writes over another's work, and the order in which they write makes no difference.

pub const folder = "wardrobe/"

// `born` is when it became yours, in milliseconds. `tab` tells apart two that were born together.
pub data Id { born: Size, tab: Text }

// `changed` is when a person last changed it, and `knitted` grows as the needles go on after that.
// `tab` is the one that made this version, which settles a tie.
pub data Version { changed: Size, knitted: Size = 0, tab: Text }

pub fn Version.is_before(self, other: Version) -> Bool {
  if @changed != other.changed { return @changed < other.changed }
  if @knitted != other.knitted { return @knitted < other.knitted }
  @tab < other.tab
}

pub data Tag { id: Id, version: Version }

pub fn Id.text(self) -> Text { "{@born}/{@tab}" }

pub fn Tag.key(self) -> Text {
  "{folder}{@id.text()}/{@version.changed}/{@version.knitted}/{@version.tab}"
}

pub fn Tag.parse(key: Str) -> Tag? {
  [born, first_tab, changed, knitted, tab] =
    (try key.strip_prefix(folder)).split('/').list() else return none
  tag = Tag {
    id: Id { born: try number(born), tab: first_tab },
    version: Version { changed: try number(changed), knitted: try number(knitted), tab },
  }

  if tag.key() == key { tag } else { none }
}

fn number(text: Str) -> Size? { Size.of(try text.to_int()) }

test "a tag is read back from its key, and any other key is passed over" {
  tag = Tag {
    id: Id { born: 5, tab: "a-1" },
    version: Version { changed: 17, knitted: 3, tab: "b" },
  }

  expect tag.key() == "wardrobe/5/a-1/17/3/b" and Tag.parse(tag.key()) == tag
  expect Tag.parse(
    each("wardrobe/5/a/17", "wardrobe/5/a/-1/3/b", "wardrobe/05/a/1/3/b", "5/a/1/3/b")
  ) is none
}
