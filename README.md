# Tunnels That Meet

Three families of blind mole rats dig under a desert, in a cutaway that's drawn by WebGPU. Diggers drive straight tunnels, branch where they strike a tuber, and dig toward one another's thumps until their burrows join. Each scoop goes back along a chain of workers, and is kicked out of a little volcano or packed into a disused tunnel. Digging is paid for with food, and a family that has some to spare raises pups.

- **Bury** a tuber. You can see it, and they can't.
- **Rain** on the ground. Wet soil is quick to dig, so tunnels bend toward it. Rain also washes the volcanoes into disused tunnels, and brings up flowers.
- **Tap** near a digger. It takes that for a relative's thump, so you can lead it to food, or nowhere.
- **Watch** one animal, and read what it's doing.

Drag to look around, scroll or pinch to zoom, and press `?` for help.

    stet run      # serves it at http://127.0.0.1:8080
    stet prove    # proves the claims
    stet test     # runs the tests, some of them in Chromium

## Its rules

### Proved

The ground is a honeycomb of cells, with two scoops in each. Nothing outside `rules/earth.stet` can change where a scoop or an animal is, so the first three hold whatever the animals try.

- **Every scoop dug is being carried, packed or piled.** The sum that `Earth.ledger` gives, which the page shows, always balances.
- **No animal passes through solid earth.** Each is in a cell with no earth in it, or striding between two such cells that share a wall. So nothing is ever packed or washed on top of one.
- **An animal only moves earth that's within its reach.** It's refused unless it digs or packs the cell beside it, passes a scoop over one open cell at most, or kicks one out from the top row. Rain and sliding slopes move earth too, as does the founding of the first nests, and those needn't be near an animal.
- **A hidden tuber is given up only when a tunnel touches it** (`rules/tubers.stet`).

Which cells share a wall is a definition that those claims rest on. That it matches the picture is only tested.

### Only tested

- **Diggers never see buried food.** The code in `colony/` isn't given the hidden tubers. A test digs one world with its tubers and one with none, and every animal moves alike until the first is touched.
- Headings answer to past finds, to the hardness of the soil and to thumps. A digger also knows the colony's own tunnels, and avoids ground that has been dug already.
- A scoop goes through every hand of its chain in turn, unless the chain is jammed.
- A tunnel is packed only once it's disused, and a nest never is.
- No tunnel is cut off from a nest, and none goes through a boulder. Those are checked over twenty minutes of three deserts, and under random meddling.
- **Every digger takes a scoop at least once a minute,** or within a minute of the last tap. That's checked in eight deserts that are left alone, over twenty minutes of burying and rain in eight more, under random thumps and taps, and in crowded burrows. It needs some earth to be left: tunnels with food in their walls aren't packed, so burying two tubers a second for three quarters of an hour gets the desert all but dug out, and diggers then wait longer.
- All three burrows join within twenty minutes in each of thirty deserts, and within two minutes in at least half of them.
- Each animal is drawn inside a tunnel that's drawn. The page's tests look in the picture for each kind of thing, and read its figures.

Nothing about the shaders is proved, and they've only been run on Chromium's software GPU.

## What was decided

- The colony begins as three related families in separate burrows, so that there's something to meet. Once two burrows join, they share idle workers and tubers.
- A tuber counts as found once any tunnel touches it, even one that you bury beside an empty tunnel.
- Once a sound, a find or another crew's digging has turned a digger from its course, it looks for work close by, and no sound or find turns it again until it has taken a scoop. It keeps the loudest sound in mind, and answers that after the scoop. It branches at the latest find when its tunnel ends.
- A digger that can find no room for a proper tunnel digs the nearest wall.
- A chain hauls no more than 45 steps unless there's no dump that near. Once its digger has held a scoop for 15 seconds, the first hand that's free squeezes to the front of the line.
- Animals squeeze past each other, as real ones do. None dies: hunger slows a family's diggers and stops its pups, and a family stops growing at 24.
- After five minutes it sometimes rains by itself. That wears the volcanoes down, and gives an old colony a reason to go on building them.
- Each visit opens on the same desert, forty seconds in. **New desert** makes a random one.

## The code

It's all in `site/src`. Start with `world.stet`.

| Folder | What's in it |
|-|-|
| `rules/` | The proved part, in whole numbers: cells, scoops, bodies and hidden tubers |
| `desert/` | Soil, rain, and where tubers grow |
| `colony/` | What the animals do. `crew.stet` is a digger, and `chain.stet` the hands behind it |
| `picture/` | The shaders, which `scene.stet` draws in order |
| `page/` | The frame loop, the controls and the text |

The page uses Stet's look, icons, dialog, toasts, tooltips and shortcuts, with extra/gestures and extra/zoomable's buttons. It leaves out the `Zoomable` frame, which zooms markup: this canvas is drawn afresh at each zoom, and has to follow an animal.
