# Tunnels That Meet

Three families of blind mole rats dig under a desert, in a cutaway that's drawn by WebGPU. Diggers drive straight tunnels, branch where they strike a tuber, and dig toward one another's thumps until their burrows join. Each scoop goes back along a chain of workers, and is kicked out of a little volcano or packed into a disused tunnel. Digging is paid for with food, and a family that has some to spare raises pups. Every year ends in a drought, which drives workers away from a family that has none.

- **Bury** a tuber. You can see it, and they can't.
- **Rain** on the ground. Wet soil is quick to dig, so tunnels bend toward it. Rain also washes the volcanoes into disused tunnels, and brings up flowers.
- **Tap** near a digger. It takes that for a relative's thump, so you can lead it to food, or nowhere.
- **Watch** one animal, and read what it's doing. Its card can **send** a worker to live with relatives.

Drag to look around, scroll or pinch to zoom, and press `?` for help. With no mouse, Tab to the picture: the arrows aim, `+` and `-` zoom, and Enter uses the tool.

    stet run      # serves it at http://127.0.0.1:8080
    stet prove    # proves the claims
    stet test     # runs the tests, some of them in Chromium

## The hard season

- **Seasons.** A year is five minutes of the desert's time, counted from its founding: three of green season, then two of drought. In a drought no shower starts by itself, no wild tuber comes up, and dry, undug soil takes twice as long to dig. Soaked soil and packed spoil are as quick as ever, and your tools still work.
- **Eating.** Every member of a family eats a bite a year from its larder, on top of what digging costs. A larder never goes below nothing.
- **Sharing.** A forager whose larder is empty, and who can walk to no found tuber, walks to another family's larder that holds more than ten bites, and carries one home. It takes none if there are ten or fewer when it gets there.
- **Leaving.** For every twenty unbroken seconds of drought that a larder is empty, one worker of that family sets out for good. It's never the queen or a pup, and a family keeps ten members and a working crew. The worker gets rid of its scoop as a chain would, walks to a hole and climbs out. It's a member until it sets out, and is here until it climbs out. A family that has shrunk can grow back to 24.
- **Balance.** A wild tuber holds 6 to 10 bites (it was 4 to 9), and one of yours holds 12. In the green season a patch comes up about every 9 seconds (it was 15), until 60 tubers are hidden (it was 36). Digging still costs a bite for every 11 seconds of gnawing. Of the twenty deserts that the test leaves alone for thirty minutes, 19 lose five or more animals, and 18 end with 45 or more. Of two hundred, 174 and 188 did, and the median desert lost 11 and ended with 59.

## Moving a worker

- **Who can go.** The card of the animal that you watch has a button for each of the other two nests. You can send a worker that's off duty, in a chain or running to join one, but not a queen, a pup, a forager, a digger, a leaver or one that's still on its way. A move that's refused changes nothing, and the page says why.
- **Older rules come first.** A move is also refused if it would leave a family with fewer than 10 members or more than 24, if no tunnel leads to that nest yet, or if it would take a chain's only hand when nobody can take its place.
- **The move.** The worker is a member of its new family at once, and eats from that larder. It hands on any scoop as a chain would, and walks to its new nest within two minutes. On the way no crew hires it, and hunger doesn't drive it away. Once there it's off duty. It keeps its name, and the news tells of it.
- **What stays.** A move is neither a birth nor a leaving. It takes no food along, and restarts neither family's twenty seconds of hunger. The old family keeps its crews, and the new one may gain a crew as it would by a birth. A desert in which you send nobody runs just as it did before there were moves.

## Watching an animal

- **What ends a watch.** A drag with the mouse or one finger does, and so do the arrow keys. Zooming never does, and nor does any scroll. Once a second finger has landed on the picture, the touch is a pinch until every finger has lifted, and the picture takes no keys meanwhile. During a watch, a pinch or a scroll only zooms.
- **Where the animal is.** It's in the middle of the window, or as near as the desert's edges allow. If a panel or a side of the window would hide it there, the view shifts, and may show more of the bedrock. The view comes back once the watch ends.

## Window sizes

- **From 320 by 568, or 667 by 375,** the animal that you watch is clear of every panel, wherever it is, and the picture fills the window. That's at the zoom that Watch chooses, once the view has caught up. Watch doesn't zoom out if you're closer already, and a refusal may lie over the animal for its five seconds.
- **From 320 by 256,** a refusal is wholly in view, and leaves the card's buttons uncovered. Below the sizes above, the panels may cover the picture, and the card may hide the news and the figures. No other text shows through it.
- A window that's 640 high or less shows only the latest refusal.

## Limits

- A move is still refused for a family's size, for want of a tunnel, or for a chain's only hand.
- A starving family may still lose the newcomer.
- A double click on a card's button is two clicks, so it may send on a worker that arrived at once.
- Most of an hour of burying without pause may dig a desert out, and it then runs far more slowly.

## Its rules

### Proved

The ground is a honeycomb of cells, with two scoops in each. The first six rules are kept by the ground itself (`rules/earth.stet`), so they hold whatever the animals try.

- **Every scoop dug is being carried, packed or piled.**
- **No animal passes through solid earth.** It only gets about by stepping from one open cell to the next, and nothing is ever packed or washed on top of it.
- **Nobody just vanishes.** Every animal that has ever been in the ground is either here or has left. One only leaves from a hole at the surface, with no scoop, and never comes back.
- **An animal only moves earth that's within its reach,** a scoop at a time. It can dig or pack the cell beside it, pass a scoop over one open cell at most, or kick one out of a hole. Rain, sliding slopes and the founding of the first nests move earth with no animal near.
- **A nest is never packed,** and nor is its first shaft. So a pup always has an open bed to be born in.
- **No tunnel is cut off.** Each leads to the surface by one of the first shafts. Two places that have been joined stay joined for as long as both are open. That each shaft leads to its own nest is only tested.
- **A tuber is found just when a tunnel touches it** (`rules/tubers.stet`). The check for finds gives up every such tuber, and no other. That it's made at every step, and which diggers learn of a find, are only tested.
- **Diggers never see buried food** (`world.stet`). Swap the hidden tubers for any others, and the animals and the ground do just the same until a tunnel touches different ones. That goes for your rain, taps and moves too, and burying a tuber changes nothing that they can sense. That a new desert is founded just as blindly is only tested.
- **Starting a shower keeps every earlier one** (`desert/soil.stet`).
- **A tunnel is only filled in if its record shows it as disused** (`colony/burrow.stet`). That takes 30 seconds with no use, and no chain's route running through it. A way through, unlike a dead end, takes 100 seconds, or 45 after a hauler's passing. That every use is recorded is only tested.
- **No wild tuber comes up in a drought** (`desert/garden.stet`).
- **Hunger never drives away a queen, a pup, a forager or a worker that's moving** (`Colony.part_with`). It only takes from a family with an empty larder and more than ten members. That a worker goes every twenty seconds of drought, and at no other time, is only tested.
- **A move makes nobody and loses nobody** (`World.send`). The worker changes family, so the old one counts one fewer and the new one counts one more, never below 10 or above 24. No larder or count of hungry seconds changes, and nor does the number of births, leavers or crews. A refused move changes nothing at all. The hand-over and the walk that follow are only tested.
- **Only a worker that's off duty, in a chain or running to join one can be sent.** It's refused another nest only for a family's size, for want of a tunnel, or as a chain's only hand. Judging those last two is only tested, so it isn't proved that anyone gets to go.
- **A larder gives a bite to a relative who asks just when it holds more than ten** (`Family.share`). That the forager asks, takes nothing if it's refused, and gets the bite home is only tested.
- **A chain always finds somewhere to dump its earth** (`colony/dump.stet`), so long as it starts from an open cell. It doesn't pick a place more than 45 steps away if it knows of a nearer one that no chain has claimed. Finding those places, and counting the steps, are only tested.
- **The news never has a season's headline up in the other season, or tells of a move that a later one has overtaken** (`page/report.stet`). The headlines' words, and that each move, season and leaver gets told of, are only tested.

These rules share some gaps:

- They're about the simulation, and the choice of a headline. That the page draws it truly, shows its figures and does what you click is only tested.
- They go by the calendar, and by the counts of members and of births. That those are right is only tested.
- package.stet stops other code from making fresh ground, but not from putting back an earlier copy. No code does that.

### Checked as it runs

Any of these would stop the world with a panic: a chain that plans from a solid cell, a leaver that can find no hole, or a first nest that doesn't fit in the desert in one piece.

### Only tested

`witness.tests` checks the first seven after every step, by clocks of its own. It watches six runs of twenty minutes, left alone or with burying, rain and taps, four of thirty minutes, four of twenty with workers sent about at random, and four minutes of many random deserts.

- **A tunnel is packed only once it's disused.** For thirty seconds, or a hundred if it's a way through, nobody has been in it, no digger has meant to work there, it has had no uneaten tuber in its wall, and it hasn't been on the way to a volcano. A hauler that only passes keeps a way through open for 45. The one exception is that a chain backs up along its own way as it fills a tunnel, right behind its own hands. Nor is any chain's route ever filled in.
- **A scoop goes through every hand of its chain in turn.** Hands join and leave, but the others keep their order until the digger has held a scoop for 15 seconds. Then only the first free hand moves, to the front.
- **A digger learns of a tuber only if it's within reach,** by an open tunnel, and always if it has just dug its way there.
- **The founders plus those born equal those here plus those who have left.** A family has from 10 to 24 members, a crew with a hand in it, and never less than nothing in its larder.
- **A worker sets out for every twenty seconds of drought with an empty larder,** and at no other time, except that it's late if moves have left its family with nobody to spare. It never turns back or takes another scoop, and is out of a hole within a minute.
- **A worker that's sent is in its new nest within two minutes.** On the way it takes no scoop and no job.
- No tunnel goes through a boulder.
- Headings answer to past finds, to the hardness of the soil and to thumps. A digger also avoids the diggings that it knows of. A stranger's tunnel doesn't sway it until it comes up against it.
- **Every digger takes a scoop at least once a minute,** or within a minute of the last tap. That's checked in 28 deserts that are left alone, in 28 with burying or rain, in both seasons under random thumps and taps and in crowded burrows, and in six where a digger's hands are sent away again and again. A digger that has set out for good owes none. It needs some earth to be left.
- All three burrows join within twenty minutes in each of thirty deserts, and within two minutes in at least half of those thirty.
- In twenty deserts, no shower starts by itself in a drought. The balance is as above, and with a tuber buried by each nest every thirty seconds, nobody leaves any of them in thirty minutes.
- Four deserts in which nobody is sent have the same figures after twenty minutes as they had before there were moves.
- After an hour left alone, two deserts still have room for wild tubers, and their colonies go on finding them.
- **Zooming never ends a watch,** under random pinches, scrolls and keys.
- **A watched animal is clear of the panels.** That's tried for random windows, places and panels, and the room between the real panels is measured in seven windows. Refusals are read in 96, with a mouse and with touch. The longest refusal, for a chain's only hand, was only checked by hand.
- Every tool shows within a second while the page is paused.
- Each animal is drawn inside a tunnel that's drawn. The page's tests look in the picture for each kind of thing, and read its figures.

Nothing about the shaders is proved, and they've only been run on Chromium's software GPU.

## What was decided

- The colony begins as three related families in separate burrows, so that there's something to meet. Once two burrows join, they share idle workers and tubers.
- A digger may go by the tunnels that it knows. It steers away from those that it can walk to, and from what their families have dug before.
- A tuber counts as found as soon as any tunnel touches it, even an empty one. You can't bury one on or beside another, whether that's hidden or found, and the desert holds 120 hidden ones at most.
- Uneaten food has no limit. Tunnels with food in their walls aren't packed, so burying without pause for long enough gets the desert all but dug out, and diggers then wait longer and longer between scoops.
- Mud seeps through soil. Rain takes spoil from a volcano straight to the nearest disused tunnel, however deep.
- Once a sound, a find or another crew's digging has turned a digger from its course, it looks for work close by, and no sound or find turns it again until it has taken a scoop. It keeps the loudest sound in mind, and answers that after the scoop. It branches at the latest find when its tunnel ends.
- A digger that can find no room for a proper tunnel digs the nearest wall.
- A chain hauls no more than 45 steps unless there's no dump that near. Once its digger has held a scoop for 15 seconds, the first hand that's free squeezes to the front of the line.
- Animals squeeze past each other, as real ones do. None dies: hunger slows a family's diggers, stops its pups and drives its workers away.
- A family fields one crew for every seven members, led by one of its own, or more if it has kept them through moves. If a worker's going will leave it with a crew too many, the one who goes is a digger, and that crew breaks up once its last scoop is dumped. Otherwise it's an idle worker, or else a hand, but never a chain's only one: the family would wait until it could spare somebody. Foragers never go, since nobody would take their place.
- A chain's only hand can be sent if an idle worker can take its place, and that one is hired at once. It can't once the digger has held a scoop for 15 seconds, or sending each relief away in turn would stop the digging.
- Movers go by tunnel, and never over the surface. One has arrived when it stops in its new nest.
- A starving family of ten misses its turns to lose a worker, and doesn't owe them. If you send it an eleventh, it loses one when the next twenty seconds are up, which may be the newcomer if that has arrived.
- A drought's last twenty seconds count, so a worker may set out just as the green season begins. Seconds don't carry over from one drought to the next.
- A drought slows a digger but doesn't change its headings, which go by the green season's hardness.
- The news tells of a leaver when it sets out. A new season, a meeting of burrows or a move breaks in at once. Any of those four that's cut short comes back, except that a later move replaces an earlier move's headline for good, and a new season the old season's.
- There are 72 names. After that they come round again with a number, as in Button 2.
- From the second year on, it sometimes rains by itself in the green season. That wears the volcanoes down, and gives an old colony a reason to go on building them.
- Every tool shows while the page is paused. A cloud gathers and darkens the air under it, but no drop falls until you press Play. A tap is a small ring, which waits to spread.
- Each visit opens on the same desert, forty seconds in. **New desert** makes a random one.

## The code

It's all in `site/src`. Start with `world.stet`.

| Folder | What's in it |
|-|-|
| `rules/` | Most of what's proved, in whole numbers: cells, scoops, bodies, which tunnels are joined, and hidden tubers. The calendar is here too |
| `desert/` | Soil, rain, and where tubers grow |
| `colony/` | What the animals do. `crew.stet` is a digger, and `chain.stet` the hands behind it |
| `picture/` | The shaders, which `scene.stet` draws in order |
| `page/` | The frame loop, the controls and the text |

The page uses Stet's look, icons, dialog, toasts, tooltips and shortcuts, with extra/gestures and extra/zoomable's buttons. It leaves out the `Zoomable` frame, which zooms markup: this canvas is drawn afresh at each zoom, and has to follow an animal. It also leaves out extra/data_table: the three families are a row of small cards, west to east as their nests lie, with nothing to sort or filter and little sky to spare.
