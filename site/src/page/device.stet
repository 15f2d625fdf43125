// Whether there's a GPU to draw with.
import gpu

// It's none while one is being looked for.
var has_gpu: Bool? = none

pub live is_ready = @has_gpu == true
pub live is_missing = @has_gpu == false

// A browser may take its GPU away, as after a long sleep, and then have none for a while.
task find_gpu {
  loop {
    @has_gpu = await gpu.start()
    if @has_gpu == true {
      await gpu.lost()
      @has_gpu = none
    }

    await sleep(2s)
  }
}
