// The bar of buttons along the bottom, their keys, and the help.
import icons { Icon }
import widgets/dialog
import widgets/shortcuts { Command }
import ./hands
import ./pace
import ./reader
import ./session
import ./viewport

type Action = net | grow_reef | pause | hurry | story | close_story | start_over | help

const commands: List<Command<Action>> = [
  Command { id: :net, label: "Net", keys: "n" },
  Command { id: :grow_reef, label: "Grow reef", keys: "g" },
  Command { id: :pause, label: "Pause", keys: "p" },
  Command { id: :hurry, label: "Fast forward", keys: "f" },
  Command { id: :story, label: "Story", keys: "s" },
  Command { id: :close_story, label: "Close the story", keys: "escape" },
  Command { id: :help, label: "How it works", keys: "?" },
]

var listener = shortcuts.Listener()
var shows_help = false

fn run(chosen: Action) {
  match chosen {
    :net => hands.choose(:net)
    :grow_reef => hands.choose(:grow_reef)
    :pause => pace.toggle(:paused)
    :hurry => pace.toggle(:fast)
    :story => if reader.is_open { close_story() } else { reader.open() }
    :close_story => if reader.is_open { close_story() }
    :start_over => start_over()
    :help => @shows_help = true
  }
}

fn close_story() {
  reader.close()
  Window.focus("story-button")
}

fn start_over() {
  session.begin(viewport.lens.window, seed: Random.below(1_000_000))
}

pub fn press_key(event: KeyEvent) {
  if @listener.press(event, commands) is some(chosen) {
    run(chosen)
  } else {
    hands.press_key(event)
  }
}

pub view Toolbar() {
  <footer class="toolbar panel">
    <div class="segmented" role="group" aria-label="Tool">
      <button
        aria-pressed={hands.tool == :net}
        data-tip="Drag a fish to move it"
        data-tip-keys="N"
        on.click={run(:net)}
      >
        <Icon name={icons.fish}/>"Net"
      </button>
      <button
        aria-pressed={hands.tool == :grow_reef}
        data-tip="Tap or hold still on sand or coral"
        data-tip-keys="G"
        on.click={run(:grow_reef)}
      >
        <Icon name={icons.sprout}/>"Grow reef"
      </button>
    </div>
    <button
      id="story-button"
      class="ghost"
      aria-label="Story"
      aria-pressed={reader.is_open}
      data-tip="See what your moves set off"
      data-tip-keys="S"
      on.click={run(:story)}
    >
      <Icon name={icons.book_open}/><span>"Story"</span>
    </button>
    <IconButton
      label="Pause"
      icon={icons.pause}
      aria-pressed={pace.current == :paused}
      on.click={run(:pause)}
    />
    <IconButton
      label="Fast forward"
      icon={icons.fast_forward}
      aria-pressed={pace.current == :fast}
      on.click={run(:hurry)}
    />
    <IconButton label="New lagoon" icon={icons.rotate_ccw} on.click={run(:start_over)}/>
    <IconButton label="How it works" icon={icons.info} on.click={run(:help)}/>
  </footer>
  if @shows_help { <Help/> }
}

view IconButton(label: Str, icon: icons.Drawing, ...button) {
  <button class="ghost icon" aria-label={label} data-tip={label} ...><Icon name={icon}/></button>
}

view Help() {
  <dialog.Dialog class="help" aria-label="How it works" on.close={@shows_help = false}>
    // With the focus on its button, a help that scrolls would open at its end.
    <h2 tabindex="-1" autofocus>"How it works"</h2>
    <p>
      "Every wrasse begins as a yellow female. Each reef's females queue by size behind one "
      "blue-headed male, as the beads under it show. Once he's gone, and the largest has spent "
      "eight seconds without meeting anyone ahead of her, she begins to change, and a rainbow "
      "passes over her."
    </p>
    <p>
      "Rich coral makes a fish grow faster, but its queue is long. So females visit their "
      "neighbors, count the rivals they meet, and move if they like their chances better. Gold "
      "arrows and lines mark what goes back to any move of yours, and the tally counts what came of "
      "your latest."
    </p>
    <p>
      "Press Story, or tap the tally, to read what each of your latest eight moves set off. A story "
      "numbers its steps, says what each came after, and names the fish that it's waiting for until "
      "it's over. Choose a step to see its fish, and just the arrows that led to it."
    </p>
    <p>
      "Once you've let a fish go, its story has a button that puts it back in the group that you "
      "netted it from. That works once, until the story is over, and the story goes on from there."
    </p>
    <p>
      "Tap or hold a fish to see what's on its mind, and tap its card to put that away. Drag a fish "
      "to net it, unless it's old and already slipping away. With Grow reef, tap or hold still on "
      "sand or coral. Scroll, pinch or press + to look closer, and drag the sand or use the arrows "
      "to move about."
    </p>
    <shortcuts.Sheet commands={commands}/>
    <footer>
      <button class="primary" on.click={@shows_help = false}>"Back to the reef"</button>
    </footer>
  </dialog.Dialog>
}
