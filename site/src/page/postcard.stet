// The castle's finest moment, as a silhouette against the sunset.
import browser
import widgets/dialog { Dialog }
import ../play/silhouette { Silhouette }
import ./status

fn picture(finest: Silhouette) -> File {
  svg = """
    <svg xmlns="http://www.w3.org/2000/svg" viewBox="0 -14 240 120" width="1200" height="600">
      <linearGradient id="sky" x2="0" y2="1">
        <stop stop-color="#54468f"/>
        <stop offset="0.55" stop-color="#ee7f77"/>
        <stop offset="1" stop-color="#ffd27d"/>
      </linearGradient>
      <rect y="-14" width="240" height="106" fill="url(#sky)"/>
      <circle cx="190" cy="84" r="17" fill="#fff3c9"/>
      <rect y="91" width="240" height="15" fill="#7d4a7c"/>
      <path d="M176 93h28M181 96h18M186 99h8" stroke="#ffd9a0" stroke-linecap="round"/>
      <path d="{finest.path()}" fill="#23162e" stroke="#23162e" stroke-width="0.4" stroke-linejoin="round"/>
    </svg>
    """
  File([svg], "finest-moment.svg", type: "image/svg+xml")
}

pub view Postcard(finest: Silhouette) {
  var is_open = false
  var file: File? = none

  task develop {
    restart on finest

    @file = picture(finest)
  }

  if @file is some(file) {
    <button class="plain postcard" aria-label="Finest moment" on.click={@is_open = true}>
      <img file={file} alt=""/>
      <span>"Finest moment: {finest.grandeur.with_commas()}"</span>
    </button>
    if @is_open {
      <Dialog class="keepsake" aria-label="The finest moment" on.close={@is_open = false}>
        <img file={file} alt="The castle's silhouette against a sunset"/>
        <h2>{status.describe_time(finest.step)}</h2>
        <p>
          "Its grandeur was {finest.grandeur.with_commas()}. Height, arches and windows all add to that."
        </p>
        <div class="row">
          <button class="primary" on.click={Files.download(file)}>"Save the picture"</button>
          <button on.click={@is_open = false}>"Back to the beach"</button>
        </div>
      </Dialog>
    }
  }
}
