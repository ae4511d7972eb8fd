// Whether the story panel is open, and what's being read in it.
import ../life/keeper
import ./card
import ./telling { Telling }
import ./viewport
import ./words

pub data Title { move: Size, text: Text }

pub live is_open = viewport.lens.has_panel

// These are worked out a few times a second, while the panel is open. The newest title is first.
pub var titles: List<Title> = []
pub var telling: Telling? = none

// Each new move takes the place of the one that was being read.
var newest_move: Size = 0
var shown_move: Size = 0
var chosen_step: Size? = none

pub fn refresh() {
  claim identical(keeper.world, old keeper.world)

  // This never chooses a step, or carries a chosen one over to another story.
  claim @telling?.choice is none or (@chosen_step is not none and @telling?.move == @shown_move)
  claim @chosen_step is none or (old @chosen_step is not none and @shown_move == old @shown_move)

  moves = keeper.world.journal.moves
  if moves != @newest_move {
    (@newest_move, @shown_move, @chosen_step) = (moves, moves, none)
  }

  if not @is_open or moves == 0 {
    (@titles, @telling) = ([], none)
    return
  }

  @titles = keeper.world.journal.stories
    .map((move, told) => Title { move, text: words.title(keeper.world, told) })
    .sorted_by(title => -title.move)
  @telling = Telling.of(keeper.world, @shown_move, chosen_step: @chosen_step)
}

pub fn open() {
  claim viewport.has_only_looked(old keeper.world, keeper.world)

  viewport.make_room(has_panel: true)
  refresh()
}

pub fn close() {
  claim viewport.has_only_looked(old keeper.world, keeper.world)

  drop_step()
  viewport.make_room(has_panel: false)
  refresh()
}

// The panel may be a moment behind the lagoon. So it catches up first, in case a new move has just
// pushed this one out.
pub fn choose_move(move: Size) {
  claim identical(keeper.world, old keeper.world)

  drop_step()
  refresh()
  if keeper.world.journal.stories.has(move) { @shown_move = move }
  refresh()
}

// Choosing the same step again brings back the whole story.
pub fn choose_step(move: Size, number: Size) {
  claim identical(keeper.world, old keeper.world)

  // A step is only ever chosen in its own story, which a new move may just have replaced.
  claim @telling?.choice is none or @telling?.move == move

  is_new = @chosen_step != number
  drop_step()
  if is_new and @shown_move == move { @chosen_step = number }
  refresh()
  if @telling?.choice is some(choice) { card.pick(choice.who) }
}

fn drop_step() {
  claim identical(keeper.world, old keeper.world) and @chosen_step is none

  @chosen_step = none
  if @telling?.choice is some(choice) { card.put_away(choice.who) }
}
