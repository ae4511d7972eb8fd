// Keeps the world that the page shows. Only a var's own file can change it, so the page can read
// all of this one but can't replace any of it. app.stet says who may call each function here.
import shading { Vec2 }
import ../rules/fish { FishId }
import ./growth
import ./homecoming
import ./net { Net }
import ./promises { keeps_endings }
import ./world { World }

// The world is all on the CPU, so it outlives the loss of the GPU.
pub var world = World.new()

pub fn start_over(seed: Int, is_tall: Bool) { @world = World.new(seed, is_tall: is_tall) }

pub fn step(seconds: F32) { @world.step(seconds) }

// These seconds are the viewer's own, which pass even while the world is paused.
pub fn animate(seconds: F32) {
  claim identical(@world.society, old @world.society)

  net.carry(edit @world, seconds)
  growth.show(edit @world, seconds)
}

pub fn scoop(id: FishId) { net.scoop(edit @world, id) }

pub fn move_net(place: Vec2) {
  claim identical(@world, World { ..old @world, net: Net { ..old @world.net, hand: place } })

  @world.net.hand = place
}

// The pointer has been lifted, which ends either tool's move.
pub fn release() {
  claim if old @world.net.held is none
      or (old @world.net.held is some(id) and net.is_in_net(old @world, id)) {
    keeps_endings(old @world, @world)
  }

  net.release(edit @world)
  @world.journal.lift_press()
}

pub fn put_back(move: Size) { homecoming.put_back(edit @world, move) }

pub fn grow_reef(place: Vec2, is_repeat: Bool) -> Bool {
  growth.grow_reef(edit @world, place, is_repeat: is_repeat)
}
