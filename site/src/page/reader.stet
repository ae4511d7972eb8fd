// Whether the story panel is open, and what's being read in it.
import ../life/keeper
import ./session
import ./telling { Telling }
import ./words

pub data Title { move: Size, text: Text }

pub live is_open = session.lens.has_panel

// These are worked out a few times a second, while the panel is open. The newest title is first.
pub var titles: List<Title> = []
pub var telling: Telling? = none

// Each new move takes the place of the one that was being read.
var newest_move: Size = 0
var shown_move: Size = 0

pub fn refresh() {
  moves = keeper.world.journal.moves
  if moves != @newest_move { (@newest_move, @shown_move) = (moves, moves) }
  if not @is_open or moves == 0 {
    (@titles, @telling) = ([], none)
    return
  }

  @titles = keeper.world.journal.stories
    .map((move, told) => Title { move, text: words.title(keeper.world, told.deed) })
    .sorted_by(title => -title.move)
  @telling = Telling.of(keeper.world, @shown_move)
}

pub fn open() {
  session.make_room(has_panel: true)
  refresh()
  Window.focus("story")
}

pub fn close() {
  if not @is_open { return }

  session.make_room(has_panel: false)
  refresh()
  Window.focus("story-button")
}

pub fn choose_move(move: Size) {
  @shown_move = move
  refresh()
}
