// What's in one of the wardrobe's files.
import json { Json }
import unicode
import ../play/keepsake { Keepsake, Sketch }

pub const longest_name = 24

// A creature that's thrown away leaves this behind, so that no other tab brings it back.
pub const thrown_away_note = "thrown away"

pub data Hanger { name: Text, keepsake: Keepsake }
pub Hanger is Json { is_saved = true }

// One is `unread` if the browser wouldn't hand over its file, which it may do another time.
pub type Contents = creature(Hanger) | thrown_away | damaged | unread

// The parts of a Hanger that are enough to dress it afresh.
data Salvage { name: Text, keepsake: OnlySketch }
data OnlySketch { sketch: Sketch }
Salvage is Json

pub fn Contents.parse(file: [u8]) -> Contents {
  text = file.utf8() else return :damaged
  if text == thrown_away_note { return :thrown_away }
  hanger = json.try_decode<Hanger>(text) else salvage(text) else return :damaged
  if not hanger.keepsake.sketch.is_readable() { return :damaged }
  :creature(Hanger { ..hanger, name: name_from(hanger.name) })
}

fn salvage(text: Str) -> Hanger? {
  found = try json.try_decode<Salvage>(text)
  Hanger { name: found.name, keepsake: Keepsake { sketch: found.keepsake.sketch, work: none } }
}

// This is none if there's nothing that should be written.
pub fn Contents.text(self) -> Text? {
  match self {
    :creature(hanger) => json.encode(hanger)
    :thrown_away => thrown_away_note
    :damaged | :unread => none
  }
}

pub fn title_for(name: Str) -> Text {
  if name.is_empty() { "Your Creature" } else { name }
}

pub fn name_from(typed: Str) -> Text {
  var name = "", count = 0
  for character in unicode.graphemes(unicode.trim(typed)) {
    if count == longest_name { break }
    name.add(character)
    count += 1
  }

  unicode.trim(name)
}
