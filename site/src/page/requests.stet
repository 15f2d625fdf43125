// What the buttons ask of the game. It's too large to keep in a var, where each step would copy
// what it changed, so these wait here for the task that plays it.

pub type Request = undo | redo | save | open(file: List<u8>)

var waiting = List<Request>()

pub fn send(request: Request) { @waiting.push(request) }

pub fn take_all() -> List<Request> {
  if @waiting.is_empty() { [] } else { replace(edit @waiting, []) }
}
