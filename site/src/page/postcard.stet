// The castle's finest moment, as a silhouette against the sunset.
import browser
import math { tau }
import widgets/dialog { Dialog }
import ../play/silhouette { Silhouette }
import ../rules/grid
import ./status

// The picture is measured in cells, with y running down, and each cell is this many pixels.
const scale = 5
const height = 112
const horizon = 96

// The row of the beach that's at the top of the picture.
const top_row = 126

pub var is_pointed_at = false

fn paint(canvas: HTMLCanvasElement, finest: Silhouette) {
  pen = canvas.get_context("2d") else return
  pen.scale(scale, scale)
  paint_sunset(pen)
  pen.fill_style = "#23162e"
  for stack in finest.stacks {
    pen.fill_rect(stack.x, top_row - stack.top - 1, 1, stack.top + 1 - stack.bottom)
  }
}

fn paint_sunset(pen: CanvasRenderingContext2D) {
  sky = pen.create_linear_gradient(0, 0, 0, horizon)
  sky.add_color_stop(0, "#6a56a6")
  sky.add_color_stop(0.55, "#ee7f77")
  sky.add_color_stop(1, "#ffd27d")
  pen.fill_style = sky
  pen.fill_rect(0, 0, grid.max_width, horizon)

  pen.fill_style = "#7d4a7c"
  pen.fill_rect(0, horizon, grid.max_width, height - horizon)

  pen.fill_style = "#fff3c9"
  pen.arc(195, horizon, 19, tau / 2, tau)
  pen.fill()
  for glint in 1..=4 {
    pen.fill_rect(175 + glint * 4, horizon + glint * 3 - 1, 40 - glint * 8, 0.8)
  }
}

action save() {
  skip if running

  canvas = document.element("canvas#enlarged")
  png = await canvas.blob("image/png") else return
  Files.download(File([png], "finest-moment.png"))
}

view Picture(finest: Silhouette, ...canvas) {
  <canvas
    key={finest}
    width={grid.max_width * scale}
    height={height * scale}
    on.mount={paint(element, finest)}
    ...
  ></canvas>
}

pub view Postcard(finest: Silhouette) {
  var is_open = false

  // Undo can take the postcard from under the pointer, which is then never heard to leave it.
  task forget_pointer {
    on_exit(() => @is_pointed_at = false)
    await until false
  }

  <button
    class="plain postcard"
    aria-label="Finest moment"
    on.click={@is_open = true}
    on.pointerenter={@is_pointed_at = true}
    on.pointerleave={@is_pointed_at = false}
  >
    <Picture finest={finest} aria-hidden="true"/>
    <span>"Finest moment: {finest.grandeur.with_commas()}"</span>
  </button>
  if @is_open {
    <Dialog class="keepsake" aria-label="The finest moment" on.close={@is_open = false}>
      <Picture
        finest={finest}
        id="enlarged"
        role="img"
        aria-label="The castle's silhouette against a sunset"
      />
      <h2>{status.describe_time(finest.step)}</h2>
      <p>
        "Its grandeur was {finest.grandeur.with_commas()}. Height, arches and windows add to that."
      </p>
      <div class="row">
        <button class="primary" on.click={save()}>"Save the picture"</button>
        <button on.click={@is_open = false}>"Back to the beach"</button>
      </div>
    </Dialog>
  }
}
