// Whether there's a GPU to draw with. That's none until it's known.
import gpu

pub var is_there: Bool? = none

// A browser may take its GPU away, as after a long sleep, and then have none for a while.
task find_gpu {
  loop {
    @is_there = await gpu.start()
    if @is_there == true {
      await gpu.lost()
      @is_there = none
    }

    await sleep(2s)
  }
}
