// The words that float over the lagoon.
import shading { Vec2 }
import extra/gestures
import ./card
import ./hands
import ./labels
import ./profile { Profile }
import ./reader
import ./report { Tag }
import ./session
import ./viewport

pub view Heading() {
  <header class="heading">
    <h1>"Changing Colors on the Reef"</h1>
    <ul class="census">
      <li><i class="bead female"></i>{session.report.females.with_noun("female", "females")}</li>
      <li><i class="bead changing"></i>"{session.report.changing} changing"</li>
      <li><i class="bead male"></i>{session.report.males.with_noun("male", "males")}</li>
    </ul>
  </header>
}

pub view Tags() {
  live points = labels.points_of(session.report.tags, viewport.lens)

  for index, tag in session.report.tags { <ReefTag tag={tag} point={@points[index]}/> }
}

// A reef's name and richness, and its queue from the head down.
view ReefTag(tag: Tag, point: Vec2) {
  <div
    class="tag"
    style.left="{point.x.to_int_clamped()}px"
    style.top="{point.y.to_int_clamped()}px"
  >
    <span class="name">{tag.name}" "<small>"coral {tag.richness}"</small></span>
    <span class="queue" role="img" aria-label="{tag.beads.size} fish">
      for bead in tag.beads {
        <i class="bead {bead.sex}" class.away={bead.is_away} style.width="{bead.width}px"></i>
      }
    </span>
  </div>
}

pub view Journal() {
  <section class="journal" aria-label="What has happened">
    <ol>
      for line in session.report.lines { <li class.yours={line.is_viewers}>{line.text}</li> }
    </ol>
    <p class="tally" role="status">
      <button class="plain" on.click={reader.open()}>
        {session.report.tally else "Drag a blue-headed male to another reef."}
      </button>
    </p>
  </section>
}

pub view Card() {
  if card.profile is some(profile) { <FishCard profile={profile}/> }
}

// The card of a fish who has been picked out takes the presses that begin on it. One that only
// shows because the mouse is over her lets them through to her.
view FishCard(profile: Profile) {
  var pointers = gestures.Pointers.new()

  // A click won't do, since a finger's also goes to a card that has appeared under it.
  <aside
    class="profile panel"
    class.picked={card.has_picked}
    style.--room-left="{viewport.lens.room_left().to_int_clamped()}px"
    aria-label="About this fish"
    on.pointerdown={if event.button == 0 { @pointers.press(event) }}
    on.pointermove={_ = @pointers.move(event)}
    on.pointerup={if @pointers.lift(event) { card.pick(none) }}
    on.pointercancel={@pointers.cancel(event)}
    on.wheel.prevent={hands.turn_wheel(event)}
  >
    <h2><i class="bead {profile.sex}"></i>{profile.name}<small>{profile.about}</small></h2>
    <p class="standing">{profile.standing}</p>
    <p>{profile.doing}</p>
    if profile.gauge is some(gauge) {
      <label>{gauge.label}<progress value={gauge.share}></progress></label>
    }
  </aside>
}
