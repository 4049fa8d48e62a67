// A creature's picture in the wardrobe. It's drawn from what's kept, when it's first looked at.
import browser
import worker
import ../draw/snapshots { likeness, likeness_height, likeness_width }
import ../keep/tag { Id, Version }
import ../play/world { World }
import ./cupboard
import ./graphics_card

// There are four bytes for each pixel.
data Photograph { version: Version, pixels: List<u8> }

var photographs = Map<Id, Photograph>()

pub view Picture(id: Id) {
  var screen: HTMLCanvasElement? = none
  live version = cupboard.wardrobe.items.get(id)?.version
  live photographed = @photographs.get(id)?.version

  task keep_up {
    run while graphics_card.is_there == true

    loop {
      await until @version != @photographed
      if not await photograph(id) { await sleep(2s) }
    }
  }

  task paint {
    run while @screen is some(canvas)
    restart on @photographed

    pen = canvas.get_context("2d") else return
    pixels = (@photographs.get(id) else return).pixels
    pen.put_image_data(ImageData(Uint8ClampedArray(pixels), likeness_width), 0, 0)
  }

  <canvas
    width={likeness_width}
    height={likeness_height}
    aria-hidden="true"
    on.mount={@screen = element}
  ></canvas>
}

// Returns false if it couldn't. Planning a cardigan would hold up the page, so a worker does that.
fn photograph(id: Id) -> Bool {
  keepsake = (cupboard.wardrobe.hanger(id) else return false).keepsake
  version = cupboard.wardrobe.items[id].version
  sheet = await worker.run(() => World.restored(keepsake, 0)) else return false
  var pixels = List<u8>()
  for pixel in await likeness(sheet).read() { pixels.put_le32(pixel) }
  @photographs[id] = Photograph { version, pixels }
  true
}
