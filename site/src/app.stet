// The page: a canvas that fills the window, and the loop that moves the world and draws it.
import browser
import gpu
import graphics
import shading { Vec2, vec2 }
import extra/gestures { Pointers }
import widgets/toasts
import widgets/tooltips
import ./draw/cursor { Cursor }
import ./draw/scene
import ./life/credit
import ./life/ending
import ./life/founding
import ./life/generations
import ./life/growth
import ./life/home
import ./life/homecoming
import ./life/journal
import ./life/keeper
import ./life/net
import ./life/travel
import ./life/world { World }
import ./page/card
import ./page/controls { Toolbar }
import ./page/hands
import ./page/layout
import ./page/pace
import ./page/panels { Card, Heading, Journal, Tags }
import ./page/reader
import ./page/session
import ./page/story_panel { Signposts, StoryPanel }
import ./page/viewport
import ./rules/society { Society }

// Whatever the page does, a fish's wait only goes up once the tick's meetings have been held.
claim never uses Society.tick except [World.meet_and_age, founding.mingle]
claim never uses World.meet_and_age except [World.tick]
claim never uses founding.mingle except [World.new]

// Fish only eat as they graze, only arrive by hatching, and only go by slipping away.
claim never uses Society.feed except [home.graze]
claim never uses Society.arrive except [generations.hatch, World.new]
claim never uses Society.depart except [generations.slip_away, World.new]

// All three come with the passing of time, so no move of the viewer's can do them.
claim never uses home.graze except [World.tick]
claim never uses generations.hatch except [World.tick]
claim never uses generations.slip_away except [World.tick]
claim never uses World.tick except [pace.advance]

// Nobody changes groups or grows without a note of what that goes back to. A scout keeps her group.
claim never uses Society.relocate except [credit.relocate, travel.go_scouting]
claim never uses Society.feed except [credit.feed]

// Only the two tools make a move. Only a held press can ask which is the latest, and only putting a
// fish back can ask for one by its number. So whatever else goes back to a move has been handed it.
claim never uses journal.Journal.begin_move except [net.scoop, growth.grow_reef]
claim never uses journal.Journal.resume_move except [growth.grow_reef]
claim never uses journal.Journal.recall_move except [homecoming.put_back]

// Only the passing of time notes that a story is over.
claim never uses journal.Journal.end_story except [ending.note_ends]

// The lagoon only changes as frames pass, by a press with one of the two tools, or by a story's
// button.
claim never uses keeper.step except [play]
claim never uses keeper.animate except [play]
claim never uses keeper.scoop except [hands.move]
claim never uses keeper.move_net except [hands.move, viewport.look_through]
claim never uses keeper.release except [hands.let_go]
claim never uses keeper.grow_reef except [hands.keep_growing, hands.lift]
claim never uses homecoming.put_back except [story_panel.PutBackButton]

// It's only replaced as the page opens, and by New lagoon.
claim never uses keeper.start_over except [begin, controls.start_over]

// Only a drag nets. A pointer that moves has no motion for as long as its press may still be a tap.
claim before net.scoop { Pointers.move returned some(_) }

// A hidden tab gets no frames, so no more seconds than this are made up when it comes back.
const longest_gap = 0.25

var screen: HTMLCanvasElement? = none
var has_gpu: Bool? = none

fn size_of(canvas: HTMLCanvasElement) -> Vec2 {
  vec2(F32(max(canvas.client_width, 1)), F32(max(canvas.client_height, 1)))
}

// A browser may take its GPU away, as after a long sleep, and then have none for a while.
task find_gpu {
  loop {
    @has_gpu = await gpu.start()
    if @has_gpu == true {
      await gpu.lost()
      @has_gpu = none
    }

    await sleep(2s)
  }
}

task begin {
  run while @screen is some(canvas)

  session.begin(size_of(canvas))
}

task play {
  run while @has_gpu == true and @screen is some(canvas)

  var last_frame = await Window.next_frame()
  loop {
    now = await Window.next_frame()
    pace.advance(min((now - last_frame) / 1000.0, longest_gap))
    last_frame = now
    graphics.resize_to_display(canvas)
    viewport.fit(size_of(canvas))
    scene.draw(keeper.world, cursor(), reader.telling?.routes, viewport.lens.camera(), canvas)
  }
}

fn cursor() -> Cursor {
  place = hands.hover_point.map(point => viewport.lens.place_under(point))
  Cursor { fish: card.subject, grow_reef_at: if hands.tool == :grow_reef { place } else { none } }
}

view Page() {
  <main
    class="dark"
    style.--toolbar-width="{layout.toolbar_width}px"
    style.--toolbar-height="{layout.toolbar_height}px"
    on.keydown={controls.press_key(event)}
  >
    <canvas
      role="img"
      aria-label="A lagoon, where groups of wrasses live on patches of coral."
      class={hands.tool.name}
      class.over-fish={card.is_over_fish or hands.is_netting}
      on.mount={@screen = element}
      on.pointerdown={hands.press(event)}
      on.pointermove={hands.move(event)}
      on.pointerup={hands.lift(event)}
      on.pointercancel={hands.cancel(event)}
      on.pointerleave={hands.leave()}
      on.wheel.prevent={hands.turn_wheel(event)}
    ></canvas>
    <Heading/>
    if @has_gpu == false {
      <p class="notice panel">"This page needs WebGPU."</p>
    } else {
      <Tags/>
      <Signposts/>
      if not reader.is_open { <Journal/> }
      <Card/>
      <Toolbar/>
      if reader.is_open { <StoryPanel/> }
    }
    <toasts.ToastList/>
    <tooltips.Tooltips/>
  </main>
}
