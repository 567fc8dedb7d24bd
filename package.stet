stet 56 sha384:658c0ceddce032c2ec93ad0d6c2df790ca35b82e3f3ce2910de0543e517042ed50e513aa28f6096ac7d51be6bb79e9c1

// The sites that the page may load from or send to. It checks each address against this as it runs (stet doc NEEDS, Pages).
limits site
  may connect to self

  // Nothing may swap the ground for a fresh one, which has no animals and so can be excavated.
  only site/src/colony/burrow may use site/src/rules/earth.Earth.new
  only site/src/colony/colony may use site/src/colony/burrow.Burrow.new
  only site/src/world may use site/src/colony/colony.Colony.new

  // The burrow's methods make their callers prove that a tunnel is disused.
  only site/src/colony/burrow may use site/src/rules/earth.Earth.pack
  only site/src/colony/burrow may use site/src/rules/earth.Earth.wash

  // Only a worker that has set out climbs out, and only that way or by a move does a family shrink.
  only site/src/colony/leaving may use site/src/rules/earth.Earth.climb_out
  only site/src/colony/colony may use site/src/colony/family.Family.lose_leaver
  only site/src/colony/colony may use site/src/colony/rat.Rat.change_family

ui site/
