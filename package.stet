stet 56 sha384:658c0ceddce032c2ec93ad0d6c2df790ca35b82e3f3ce2910de0543e517042ed50e513aa28f6096ac7d51be6bb79e9c1

// The sites that the page may load from or send to. It checks each address against this as it runs (stet doc NEEDS, Pages).
limits site
  may connect to self
  // These are the page's only ways to reach the world. Before adding one, say in app.stet who may call it.
  only site/src/life/keeper may use site/src/life/keeper.stet except site/src/life/keeper.world, site/src/life/keeper.start_over, site/src/life/keeper.step, site/src/life/keeper.animate, site/src/life/keeper.scoop, site/src/life/keeper.move_net, site/src/life/keeper.release, site/src/life/keeper.put_back, site/src/life/keeper.grow_reef

ui site/
