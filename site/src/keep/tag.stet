// Each version of a creature is stored in a file of its own, whose key says which it is. So no tab
// writes over another's work, and the order in which they write makes no difference.

pub const folder = "wardrobe/"

// `born` is when it became yours, in milliseconds. `mark` tells apart two that were born together.
pub data Id { born: Size, mark: Text }

// `changed` is when a person last changed it, and `knitted` grows as the needles go on after that.
pub data Version { changed: Size, knitted: Size = 0 }

pub fn Version.is_before(self, other: Version) -> Bool {
  @changed < other.changed or (@changed == other.changed and @knitted < other.knitted)
}

pub data Tag { id: Id, version: Version }

pub fn Id.text(self) -> Text { "{@born}/{@mark}" }

pub fn Tag.key(self) -> Text { "{folder}{@id.text()}/{@version.changed}/{@version.knitted}" }

pub fn Tag.parse(key: Str) -> Tag? {
  [born, mark, changed, knitted] = (try key.strip_prefix(folder)).split('/').list() else return none
  tag = Tag {
    id: Id { born: try number(born), mark },
    version: Version { changed: try number(changed), knitted: try number(knitted) },
  }

  if tag.key() == key { tag } else { none }
}

fn number(text: Str) -> Size? { Size.of(try text.to_int()) }

test "a tag is read back from its key, and any other key is passed over" {
  tag = Tag { id: Id { born: 5, mark: "a-1" }, version: Version { changed: 17, knitted: 3 } }
  expect tag.key() == "wardrobe/5/a-1/17/3" and Tag.parse(tag.key()) == tag
  expect Tag.parse(each("wardrobe/5/a/17", "wardrobe/5/a/-1/3", "wardrobe/05/a/1/3", "5/a/1/3"))
    is none
}
