// What the panel says about one move's story.
import shading { Vec2 }
import ../draw/signs
import ../life/ending { Wait }
import ../life/homecoming { Offer }
import ../life/story { Route, Step, Story }
import ../life/world { World }
import ../rules/fish { FishId, ticks_per_second }
import ./words { name_of, reef_name }

pub data Row { key number: Size, time: Text, after: Text, sentence: Text, places: Text? }

// The numbers on one arrow, and the place in the lagoon where they go.
pub data Signpost { text: Text, at: Vec2 }

// `chain` has the chosen step's number and those that led to it. `loss` says if its fish is gone.
pub data Choice {
  number: Size,
  who: FishId,
  chain: List<Size>,
  signposts: List<Signpost>,
  loss: Text?,
}

// The button that puts a fish back. It's disabled if there's a `refusal`, which says why.
pub data PutBack { label: Text, refusal: Text? }

// `end` is none for as long as there's something in `waits`.
pub data Telling {
  move: Size,
  rows: List<Row>,
  counts: Text,
  waits: List<Text>,
  end: Text?,
  routes: List<Route>,
  choice: Choice?,
  put_back: PutBack?,
}

pub fn Telling.of(world: World, move: Size, chosen_step: Size? = none) -> Telling {
  told = world.journal.stories[move]
  transfers = told.steps.count(step => step.news is :transferred(_, _, _, _))
  changes = told.steps.count(step => step.news is :began_changing(_, _))
  counts = [
    transfers.with_noun("transfer", "transfers"),
    changes.with_noun("change", "changes"),
    told.stays.with_noun("scout stayed put", "scouts stayed put"),
  ]

  var waits =
    ending.waits(world, move).sorted_by(wait => wait.who).map(wait => line_of(world, wait))
  if world.journal.is_pressing(move) { waits.push("your press to be lifted") }
  choice = chosen_step.map(number => choice_of(world, told, number))
  Telling {
    move,
    rows: List.filled_by(told.steps.size, k => row_of(world, k + 1, told.steps[k], told.began_at)),
    counts: counts.join(", "),
    waits,
    end: ending.end_of(world, move).map(tick => "Over after {in_seconds(tick - told.began_at)}"),
    routes: told.routes(choice?.chain else List<Size>.filled_by(told.steps.size, k => k + 1)),
    choice,
    put_back: homecoming.offer_of(world, move).map(offer => PutBack {
      label: "Put {name_of(offer.who)} back",
      refusal: refusal_of(world, offer),
    }),
  }
}

fn refusal_of(world: World, offer: Offer) -> Text? {
  name = name_of(offer.who)
  match offer.verdict {
    :ready(_) => none
    :had_no_group => "{name} had no group when netted."
    :done_once => "This story has put {name} back once."
    :slipping_away => "{name} is slipping away."
    :gone => "{name} has slipped away."
    :in_net => "{name} is in the net."
    :there_already(reef) => "{name} is already in the group at {reef_name(world, reef)}."
    :story_over => "This story is over. Drag {name} back instead."
  }
}

fn choice_of(world: World, told: Story, number: Size) -> Choice {
  (who, chain) = (told.steps[number - 1].who, told.chain_to(number))
  signposts = told.routes(chain).map(route => Signpost {
    text: route.steps.map(step => "{step}").join(", "),
    at: signs.middle_of(world, route),
  })

  loss = if world.society.fish.has(who) { none } else { some("{name_of(who)} has slipped away.") }
  Choice { number, who, chain, signposts, loss }
}

fn in_seconds(ticks: Int) -> Text { "{(ticks + ticks_per_second / 2) / ticks_per_second} s" }

fn row_of(world: World, number: Size, step: Step, began_at: Int) -> Row {
  Row {
    number,
    time: in_seconds(step.at - began_at),
    after: if step.after == 0 { "after your move" } else { "after step {step.after}" },
    sentence: words.headline(world, step.news),
    places: places_of(world, step),
  }
}

fn places_of(world: World, step: Step) -> Text? {
  :transferred(_, from, to, places) = step.news else return none
  left = "{words.ordinal(places.from)} at {reef_name(world, from.reef)}"
  "{left} to {words.ordinal(places.to)} at {reef_name(world, to.reef)}"
}

fn line_of(world: World, wait: Wait) -> Text {
  why = match wait.why {
    :in_net => "in the net"
    :adrift => "without a group"
    :sent_to_look => "sent to look"
    :yet_to_change => "a head who has yet to change"
    :with_male if world.society.fish[wait.who].sex == :male => "shares a reef with another male"
    :with_male => "shares a reef with a male"
    :with_changing => "shares a reef with a changing fish"
  }

  "{name_of(wait.who)} ({why})"
}
