// Opens the page in a tab, and lets time pass there.
import test_tabs { BrowserTab, open_blank_tab, wait }
import ../play/show { Show }
import ../play/world { World }
import ./hands { drag_through }

// A cell is two pixels wide in the small one.
const small_window = (956, 680)
pub const laptop = (1280, 820)

// A test that only reads the page's words is far quicker if nothing is drawn.
pub fn open_page(is_drawn: Bool = true, window: (Int, Int) = small_window) -> BrowserTab {
  tab = open_blank_tab()
  tab.add_gpu()
  tab.set_gpu_drawing(is_drawn)
  tab.resize(window.0, window.1)
  tab.set_frame_rate(10)
  tab.visit("/")
  wait(300ms)
  tab
}

pub fn open_blank_sheet(window: (Int, Int) = small_window) -> BrowserTab {
  tab = open_page(is_drawn: false, window: window)
  tab.click("Draw my own")
  tab
}

// A worm that's 120 cells long, on a page that's drawn.
pub fn open_worm() -> BrowserTab {
  tab = open_page()
  tab.click("Draw my own")
  drag_through(tab, [(40, 60), (100, 60), (160, 60)])

  // The octopus's sheet takes a moment to shrink out of the way.
  skip(tab, 1s)
  tab
}

// The page's first creature is always the same, so a twin of its world says where to look.
pub fn twin_after(frames: Int) -> World {
  var twin = World(:wide, 0)
  _ = Show.opening(edit twin)
  for _ in 0..frames { twin.step(0.1) }
  twin
}

// Lets time pass without drawing it, which is slow in software.
pub fn skip(tab: BrowserTab, time: Duration) {
  tab.set_gpu_drawing(false)
  wait(time)
  tab.set_gpu_drawing(true)
  wait(200ms)
}

pub fn reload(tab: BrowserTab, after: Duration = 3s) {
  wait(after)
  tab.reload()
  wait(300ms)
}
