stet 56 sha384:658c0ceddce032c2ec93ad0d6c2df790ca35b82e3f3ce2910de0543e517042ed50e513aa28f6096ac7d51be6bb79e9c1

// The sites that the page may load from or send to. It checks each address against this as it runs (stet doc NEEDS, Pages).
limits site
  may connect to self

  // A chart moves only with its body, and a body jumps only when the furniture is moved.
  only site/src/body may use site/src/chart.Chart.new, site/src/chart.Chart.step
  only site/src/body may use site/src/chart.Chart.feel_around, site/src/chart.Chart.displace
  only site/src/mouse may use site/src/body.Body.new, site/src/body.Body.displace
  only site/src/world may use site/src/mouse.Mouse.new, site/src/mouse.Mouse.make_way
  only site/src/world may use site/src/mouse.Mouse.turn_out

  // Crumbs only come from the viewer and the tables, and only foraging and furniture move them.
  only site/src/world may use site/src/crumbs.Crumbs.new, site/src/crumbs.Crumbs.drop
  only site/src/world may use site/src/crumbs.Crumbs.sweep, site/src/crumbs.Crumbs.start_hoard
  only site/src/world may use site/src/crumbs.Crumbs.spill_hoard, site/src/crumbs.Crumbs.restore_hoard
  only site/src/foraging may use site/src/crumbs.Crumbs.pick_up, site/src/crumbs.Crumbs.let_fall
  only site/src/foraging may use site/src/crumbs.Crumbs.hoard, site/src/crumbs.Crumbs.eat

  // A strand that anyone else took would be missing from the picture.
  only site/src/app may use site/src/world.World.take_new_strands
  only site/src/app may use site/src/world.World.take_all_strands

ui site/
