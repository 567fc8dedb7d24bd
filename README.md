# Tunnels That Meet

This is a small world to watch and meddle with, drawn in a browser by WebGPU. Three related families of blind mole rats dig under a desert, looking for tubers and listening for one another until their burrows join. Each scoop of earth goes back along a chain of workers, and is kicked out of a little volcano or packed into a disused tunnel. You can see the food and they can't, so you can help them through each year's drought, or lead them astray.

## How to run it

    stet run      # serves the page at http://127.0.0.1:8080
    stet prove    # proves the claims
    stet test     # runs the tests, some in Chromium, in about a quarter of an hour

The page has four tools.

- **Bury** puts a tuber in the soil.
- **Rain** softens the ground, so that tunnels bend toward it, and brings up flowers.
- **Tap** fakes a relative's thump, and a digger that's near will dig toward it.
- **Watch** follows one animal. Its card says what it's doing, and has a button to send it to each of the other two nests.

Drag to look around, scroll or pinch to zoom, and press `?` for help. With no mouse, Tab to the picture: the arrows aim, `+` and `-` zoom, and Enter uses the tool.

### Lead a digger to a tuber

Each visit opens on the same desert, forty seconds after its founding. **New desert** makes a random one, so leave that button alone for now.

1. As soon as the page opens, press `p` to pause it.
2. Click the bare soil halfway between the left nest and the middle one, level with the deepest digger. A purple tuber appears.
3. Press `3` to choose Tap, and `p` to play. Then click your tuber every five seconds or so.
4. In about a minute a digger reaches the tuber, and it's cut open. Without your taps, they would have missed it.

## What's proved, and what's only tested

Each rule is given once, below, and those in bold are proved for every input. The proofs cover the ground, the count of scoops and of animals, the diggers' blindness to food, and parts of packing, hunger, moves and the news. A rule in plain type is only tested, and [How it's tested](#how-its-tested) says how hard.

The proofs share some gaps.

- They're about the simulation and the choice of a headline. That the page draws it truly, shows its figures and does what you click is only tested, and nothing about the shaders is proved.
- They go by the calendar, and by the counts of members and of births. That those are right is only tested.
- package.stet stops other code from making fresh ground, but not from putting back an earlier copy. No code does that.

Three things are checked as it runs, and would stop the world with a panic. They are a chain that plans from a solid cell, a leaver that can find no hole, and a first nest that doesn't fit in the desert in one piece.

## The rules

### The ground

The ground is a honeycomb of cells, with two scoops in each. It keeps these rules itself, so they hold whatever the animals try.

- **Every scoop dug is being carried, packed or piled.**
- **No animal passes through solid earth. It only steps from one open cell to the next, and nothing is packed or washed on top of it.** Animals squeeze past each other, as real ones do.
- **Every animal that has ever been in the ground is either here or has left. One only leaves from a hole at the surface, with no scoop, and never comes back.** Together they come to the founders plus those born.
- **An animal moves earth a scoop at a time. It can dig or pack the cell beside it, pass a scoop over one open cell at most, or kick one out of a hole.** Rain, sliding slopes and the founding of the first nests move earth with no animal near.
- **A nest and its first shaft are never packed, so a pup always has an open bed.**
- **Every tunnel leads to the surface by one of the first shafts. Two places that have been joined stay joined while both are open.** Each shaft leads to its own nest.

### Digging

- **Diggers never see buried food. If the hidden tubers are swapped for any others, the animals and the ground do just the same until a tunnel touches different ones. That holds through your rain, taps and moves, and burying changes nothing that they can sense.** A new desert is founded just as blindly.
- A digger's heading answers to past finds, to thumps, and to the hardness that the soil has in the green season. It steers away from the tunnels that it can walk to, and from what their families have dug before. A stranger's tunnel doesn't sway it until it comes up against it.
- Once a sound, a find or another crew's digging has turned a digger, it looks for work close by, and no sound or find turns it again until it has taken a scoop. It then answers the loudest sound that it heard. When its tunnel ends, it branches at the latest find.
- A digger that has no room for a proper tunnel digs the nearest wall. No tunnel goes through a boulder.
- While there's earth left, every digger that isn't leaving takes a scoop at least once a minute, or within a minute of the last tap.
- The three burrows begin apart and join within twenty minutes, and in at least half of deserts within two. Burrows that have joined share their idle workers and their tubers.

### Hauling and packing

- A family fields one crew for every seven members, and always has at least one. A crew is a digger of that family, with a chain of one or more hands behind it.
- A scoop goes through every hand of its chain in turn. Hands join and leave, but the rest keep their order until the digger has held a scoop for 15 seconds. Then the first free hand goes to the front.
- **A chain that starts from an open cell always finds somewhere to dump its earth. It doesn't pick a place more than 45 steps away if it knows of a nearer one that no chain has claimed.** Finding those places and counting the steps are only tested.
- **A tunnel is only filled in if its record shows no chain's route through it, and no use for 30 seconds. A way through, unlike a dead end, takes 100 seconds, or 45 after a hauler's passing.** That every use is recorded is only tested. A tunnel is in use while somebody is in it, a digger means to work there, it has an uneaten tuber in its wall, or it's on the way to a volcano. The one exception is that a chain backs up along its own way as it fills it, right behind its own hands.

### Seasons and rain

- A year is five minutes of the desert's time, counted from its founding: three of green season, and then two of drought.
- In a drought, dry soil that has never been dug takes twice as long to dig. Soaked soil and packed spoil are as quick as ever, and your tools still work.
- From the second year on, it sometimes rains by itself, but never in a drought. **Starting a shower keeps every earlier one.**
- Rain washes spoil from a volcano straight to the nearest disused tunnel, however deep.

### Food

- A wild tuber holds 6 to 10 bites, and one of yours holds 12. In the green season a patch comes up about every 9 seconds, until 60 tubers are hidden. **No wild tuber comes up in a drought.**
- You can't bury a tuber on or beside another, whether that's hidden or found. The desert holds 120 hidden ones at most, and any number of found ones.
- **The check for finds gives up every tuber that a tunnel touches, even an empty tunnel, and no other.** It's made at every step. A digger learns of a find only if it's within reach by an open tunnel, and always if it has just dug its way there.
- Every member of a family eats a bite a year from its larder, and digging costs a bite for every 11 seconds of gnawing. A larder never goes below nothing.
- A forager whose larder is empty, and who can walk to no found tuber, walks to relatives who can spare a bite and carries one home. **A larder gives that bite just when it holds more than ten.** A forager that's refused takes nothing.

### Growing and leaving

- A family has from 10 to 24 members, and raises pups when it has food to spare, so one that has shrunk can grow back. No animal dies, but hunger slows a family's diggers, stops its pups and drives its workers away.
- One worker sets out for good for every twenty unbroken seconds of drought that its larder is empty, and at no other time. A drought's last twenty seconds count, so one may go just as the green season begins, but seconds don't carry over to the next drought.
- **Hunger only takes from a family with an empty larder and more than ten members. It never takes a queen, a pup, a forager or a worker that's moving.** A family of ten misses its turns, and doesn't owe them.
- If the family will have a crew too many, the one who goes is a digger, and its crew breaks up once the last scoop is dumped. Otherwise it's an idle worker, or else a hand that isn't its chain's only one. With nobody to spare, the family waits until it has somebody.
- A leaver is a member until it sets out, and is here until it climbs out. It gets rid of its scoop as a chain would, takes no other, never turns back, and is out of a hole within a minute.
- Left alone for thirty minutes, at least three deserts in four lose five or more animals, and as many end with 45 or more. With a tuber buried by each nest every thirty seconds, nobody leaves.

### Sending a worker to another nest

- **Only a worker that's off duty, in a chain or running to join one can be sent.** So a queen, a pup, a forager, a digger, a leaver or one that's still on its way can't.
- **Such a worker is refused another nest only if a family would be too small or too large, if no tunnel leads there, or as a chain's only hand.** Judging those last two is only tested, so it isn't proved that anyone gets to go. An only hand can go if an idle worker can be hired in its place at once, unless its digger has held a scoop for 15 seconds.
- **A refused move changes nothing at all,** and the page says why.
- **A move takes one member from the old family and gives it to the new one at once, and both stay within their sizes. No larder or count of hungry seconds changes, and nor does the number of animals, births, leavers or crews.** So the old family may have more crews than its size calls for. The new one may then gain a crew, as it would by a birth.
- The mover keeps its name, eats from its new larder, and hands on any scoop as a chain would. It goes by tunnel, and takes no scoop or job on the way. Within two minutes it stops in its new nest, and is off duty.

### The page

- The news tells of a leaver when it sets out. A new season, a meeting of burrows or a move breaks in at once. Any of those four that's cut short comes back, unless it's out of date. **The news never has a season's headline up in the other season, or tells of a move that a later one has overtaken.** The headlines' words are only tested.
- There are 72 names. After that they come round again with a number, as in Button 2.
- Every tool shows within a second while the page is paused. A cloud gathers and darkens the air under it, but no drop falls until you press Play. A tap is a small ring, which waits to spread.
- A drag with the mouse or one finger ends a watch, and so does an arrow key. Zooming never does, and during a watch a pinch or a scroll only zooms. Once a second finger has landed on the picture, the touch is a pinch until every finger has lifted, and the picture takes no keys meanwhile.
- The watched animal is in the middle of the window, or as near as the desert's edges allow. If a panel or a side of the window would hide it there, the view shifts until the watch ends, and may show more of the bedrock.
- From 320 by 568, or 667 by 375, the picture fills the window and the watched animal is clear of every panel. That's at the zoom that Watch chooses, once the view has caught up. Watch doesn't zoom out if you're closer already.
- From 320 by 256, a refusal is wholly in view, and leaves the card's buttons uncovered. A window that's 640 high or less shows only the latest refusal.

## Limits

- A starving family may lose the newcomer that you've sent it, once that has arrived. A family of ten that gains an eleventh loses one when its next twenty seconds are up.
- A double click on a card's button is two clicks, so it may send on a worker that arrived at once.
- A refusal may lie over the watched animal for its five seconds.
- A second finger that lands on a panel makes no pinch, so the first finger still drags.
- In a window that's too small to keep the animal clear, the panels may cover the picture, and the card may hide the news and the figures. No other text shows through the card.
- Most of an hour of burying without pause may dig a desert out, since tunnels with food in their walls aren't packed. Diggers then wait longer and longer between scoops, and the desert runs far more slowly.

## How it's tested

- `witness.tests` checks packing, chains, finds, head counts, leavers, movers and boulders after every step, by clocks of its own. It watches six runs of twenty minutes, left alone or meddled with, four of thirty minutes, four of twenty with workers sent about at random, and four minutes of many random deserts.
- A digger's scoop a minute is checked in 28 deserts that are left alone, in 28 with burying or rain, and in six where its hands are sent away again and again. It's also checked in crowded burrows, and in both seasons under random thumps and taps.
- The joining of burrows is checked in thirty deserts, and the droughts' weather and losses in twenty. Two deserts are left alone for an hour, and still have room for wild tubers and go on finding them. Four must come to exact figures after twenty minutes.
- The page's tests follow the example above, look in the picture for each kind of thing, and read its figures. Another checks that each animal is drawn inside a tunnel that's drawn. The shaders have only been run on Chromium's software GPU.
- A watch is tried under random pinches, scrolls and keys, and the view with random windows, places and panels. The room between the real panels is measured in seven windows, and refusals are read in 96, with a mouse and with touch. The longest refusal, for a chain's only hand, was only checked by hand.

## The code

It's all in `site/src`, apart from the layout in `site/style.css`. Start with `world.stet`. Each claim is beside the code that it's about.

| Folder | What's in it |
|-|-|
| `rules/` | Most of what's proved, in whole numbers: cells, scoops, bodies, which tunnels are joined, and hidden tubers. The calendar is here too |
| `desert/` | Soil, rain, and where tubers grow |
| `colony/` | What the animals do. `crew.stet` is a digger, and `chain.stet` the hands behind it |
| `picture/` | The shaders, which `scene.stet` draws in order |
| `page/` | The frame loop in `session.stet`, a watch, the controls, the figures and the news |

Tests stage a world with `world.fakes`, or a small burrow with `colony/fixtures.tests`. They work the page with `page/driving.tests`, and read its picture with `page/looking.tests`.

The page uses Stet's look, icons, dialog, toasts, tooltips and shortcuts, with extra/gestures and extra/zoomable's buttons. It leaves out the `Zoomable` frame, which zooms markup: this canvas is drawn afresh at each zoom, and has to follow an animal. It also leaves out extra/data_table: the three families are a row of small cards, west to east as their nests lie, with nothing to sort or filter and little sky to spare.
