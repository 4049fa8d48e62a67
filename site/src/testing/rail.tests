// Works the wardrobe's dialog, whose places count from 1.
import test_tabs { BrowserTab, css }

pub fn in_wardrobe(place: Int, selector: Str) -> Text {
  css("#rail li:nth-child({place}) {selector}")
}

pub fn names_in_wardrobe(tab: BrowserTab) -> List<Text> {
  tab.click("Wardrobe")
  names = tab.texts(css("#rail strong"))
  tab.click("Close")
  names
}

pub fn name_newest(tab: BrowserTab, name: Str) {
  tab.click("Wardrobe")
  tab.type(in_wardrobe(1, "input"), name)
  tab.click("Close")
}

pub fn choose(tab: BrowserTab, place: Int) {
  tab.click("Wardrobe")
  tab.click(in_wardrobe(place, ".choose"))
}
