// What the buttons ask of the game. It's too large to keep in a var, where each step would copy
// what it changed, so these wait here for the task that plays it.

// `note_pause` says that a pause has begun or ended, and `note_leaving` that the page may be about
// to go.
pub type Request =
  | undo
  | redo
  | save
  | open(file: List<u8>)
  | toggle_hold
  | note_pause
  | note_leaving

var waiting = List<Request>()

pub fn send(request: Request) { @waiting.push(request) }

pub fn take_all() -> List<Request> { replace(edit @waiting, []) }

// Waits for the time of the next frame, or gives none as soon as there's a request. That can't wait
// for a frame, since a page that's hidden or closing gets no more.
pub fn next_frame() -> F64? {
  await race(
    () => some(await Window.next_frame()),
    () => {
      await until not @waiting.is_empty()
      none
    },
  )
}
