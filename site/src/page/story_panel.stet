// The panel that lists the latest moves, and tells the story of one.
import widgets/tabs
import ./reader
import ./session
import ./telling { Row, Telling }

pub view StoryPanel() {
  live is_below = session.lens.is_tall()

  <section
    id="story"
    class="story panel"
    class.below={@is_below}
    style.--room-left="{session.lens.room_left().to_int_clamped()}px"
    style.--room-bottom="{session.lens.room_bottom().to_int_clamped()}px"
    aria-label="Stories of your moves"
    tabindex="-1"
    on.keydown={if event.key.starts_with("Arrow") { event.stop_propagation() }}
  >
    if reader.telling is some(telling) {
      <tabs.Tabs
        id="moves"
        aria-label="Your moves"
        items={reader.titles.map(title => title.move)}
        selected={telling.move}
        is_vertical={not @is_below}
        on.select={reader.choose_move(value)}
      >
        view label(move) {
          {reader.titles.first_where(title => title.move == move)?.text else ""}
        }
      </tabs.Tabs>
      <tabs.Panel id="moves"><Story telling={telling}/></tabs.Panel>
    } else {
      <p class="how">
        "Make a move, and its story is told here. With Net, drag a fish to another reef. With Grow "
        "reef, tap the sand or some coral."
      </p>
    }
  </section>
}

view Story(telling: Telling) {
  <p class="counts">{telling.counts}</p>
  <div class="steps" follow={telling.move}>
    if telling.rows.is_empty() {
      <p>
        if telling.end is none { "No steps yet." } else { "No steps came of it." }
      </p>
    }
    <ol>
      for row in telling.rows { <li><StepRow row={row}/></li> }
    </ol>
  </div>
  <div class="ending">
    <p role="status">{telling.end else "Waiting for"}</p>
    <ul>
      for wait in telling.waits { <li>{wait}</li> }
    </ul>
  </div>
}

view StepRow(row: Row) {
  <div class="step">
    <b class="step-number">"{row.number}"</b>
    " "
    <small class="when">"{row.time}, {row.after}"</small>
    " "
    <span class="sentence">{row.sentence}</span>
    if row.places is some(places) { " "<small class="places">{places}</small> }
  </div>
}
