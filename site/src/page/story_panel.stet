// The panel that lists the latest moves, and tells the story of one.
import widgets/list_keys
import widgets/tabs
import ../life/keeper
import ./layout
import ./reader
import ./session
import ./telling { Choice, PutBack, Row, Telling }
import ./viewport

pub view StoryPanel() {
  live panel = layout.panel_in(viewport.lens.window)
  live shown = reader.titles.first_where(title => title.move == reader.telling?.move)

  // On a phone, only two or three of the moves fit at once, and a title may grow.
  task show_title {
    restart on @shown

    if @shown is some(title) { Window.scroll_into_view("move-{title.move}") }
  }

  <section
    id="story"
    class="story panel"
    class.moves-in-row={@panel.has_moves_in_row}
    class.compact={@panel.is_compact(viewport.lens.window)}
    class.hides-heading={@panel.hides_heading}
    style.top="{@panel.top}px"
    style.bottom="{@panel.bottom}px"
    style.left="{@panel.left}px"
    style.width="{@panel.width}px"
    aria-label="Stories of your moves"
    tabindex="-1"
    autofocus
    on.keydown={if event.key.starts_with("Arrow") { event.stop_propagation() }}
  >
    if reader.telling is some(telling) {
      <tabs.Tabs
        id="moves"
        aria-label="Your moves"
        items={reader.titles.map(title => title.move)}
        selected={telling.move}
        is_vertical={not @panel.has_moves_in_row}
        on.select={reader.choose_move(value)}
      >
        view label(move) {
          <span id="move-{move}">
            {reader.titles.first_where(title => title.move == move)?.text else ""}
          </span>
        }
      </tabs.Tabs>
      <tabs.Panel id="moves" on.keydown={walk_steps(event)}><Story telling={telling}/></tabs.Panel>
    } else {
      <p class="how">
        "Make a move, and its story is told here. With Net, drag a fish to another reef. With Grow "
        "reef, tap the sand or some coral."
      </p>
    }
  </section>
}

view Story(telling: Telling) {
  if telling.put_back is some(offer) { <PutBackButton move={telling.move} offer={offer}/> }

  // The steps scroll by themselves, or in a compact panel together with the counts and the ending.
  <div class="told" follow={telling.move}>
    <p class="counts">{telling.counts}</p>
    <div class="steps" follow={telling.move}>
      if telling.rows.is_empty() {
        <p>
          if telling.end is none { "No steps yet." } else { "No steps came of it." }
        </p>
      }
      <ol>
        for row in telling.rows {
          <li><StepRow move={telling.move} row={row} choice={telling.choice}/></li>
        }
      </ol>
    </div>
    <div class="ending">
      <p role="status">{telling.end else "Waiting for"}</p>
      <ul>
        for wait in telling.waits { <li>{wait}</li> }
      </ul>
    </div>
  </div>
}

// The disabled button is another element, so that the focus goes to the panel when this one is
// removed. It would be lost if this one were disabled.
view PutBackButton(move: Size, offer: PutBack) {
  <div class="put-back">
    if offer.refusal is some(why) {
      <button disabled aria-describedby="refusal">{offer.label}</button>
      <small id="refusal">{why}</small>
    } else {
      <button on.click={put_back(move)}>{offer.label}</button>
    }
  </div>
}

fn put_back(move: Size) {
  keeper.put_back(move)
  session.refresh()
}

view StepRow(move: Size, row: Row, choice: Choice?) {
  live is_chosen = choice?.number == row.number

  <button
    class="step plain"
    class.marked={choice is some(chosen) and chosen.chain.has(row.number)}
    aria-pressed={@is_chosen}
    on.click={reader.choose_step(move, row.number)}
  >
    <b class="step-number">"{row.number}"</b>
    " "
    <small class="when">"{row.time}, {row.after}"</small>
    " "
    <span class="sentence">{row.sentence}</span>
    if row.places is some(places) { " "<small class="places">{places}</small> }
    if @is_chosen and choice?.loss is some(loss) { " "<em class="loss">{loss}</em> }
  </button>
}

// The arrows, Home and End take the focus from step to step.
fn walk_steps(event: KeyEvent) {
  move = list_keys.move_for(event.key, :column) else return
  steps = Window.find(".step", "")
  if list_keys.item_after(move, steps.find_where(step => step.1), steps.size, :stop, _ => true)
      is some(next) {
    event.prevent_default()
    Window.focus_match(".step", next)
  }
}

// The step numbers on the arrows that a chosen step leaves.
pub view Signposts() {
  choice = reader.telling?.choice else return

  for index, signpost in choice.signposts key index {
    point = viewport.lens.point_of(signpost.at)
    <b
      class="signpost"
      style.left="{point.x.to_int_clamped()}px"
      style.top="{point.y.to_int_clamped()}px"
    >
      {signpost.text}
    </b>
  }
}
