# Reviews

## 2027-01-09, at ab35966

Times are seconds since the founding of the opening desert, which the page shows from 40.

### Bugs

**1. After several moves, the news says things that are no longer true.**

- Input: pause at 781 ("Year 3, drought, 1:59 left"), send 21 workers to other nests, and press Play.
- Right answer: a new season is told of when it begins, and a leaver "when it sets out" (README.md). The news never contradicts the date beside it.
- Seen, in Chromium: the page goes back over the moves for two minutes, says "The drought is over, and a new year begins green", and 18 seconds later says "A drought has begun. The soil bakes hard, and nothing grows." That stays up for 36 seconds, beside "Year 4, green season".
- It needs no pause. Below the page, eleven moves, five seconds apart from a second into a drought, put that headline in the green season in each of the four years that I tried. With ten such moves from 481, a worker that set out at 528 was told of 64 seconds late. With nobody sent, the longest delay was 6.
- Two moves are enough for a smaller case. After the two in bug 3, the news is left saying that Pip was sent "to live in the eastern nest", while its card says "of the middle nest".

**2. In a small window, a move is refused with no reason in sight.**

- Input: in a window of 480 by 270, which is a 1920 by 1080 screen zoomed to 400%, watch the middle queen and click "Send to the western nest".
- Right answer: "Button can't go: a queen stays with her nest" can be read. The ticket says that the buttons work at every size of page, and that "whenever a move is refused, the page says why".
- Seen, in Chromium: the message lies wholly above the top of the window, from y = -52 to -2, so the button seems dead. It's also out of sight at 320 by 256, and cut off at 499 by 300 and, with touch, at 480 by 320. It's fine at 500 by 270.
- At 480 by 270, 320 by 256 and, with touch, 480 by 320, the card also covers the families' members and bites, which are the figures that a move changes.

**3. A double click can send a worker to a nest that you didn't choose.**

- Input: watch Pip, of the western nest. At 840 ("Year 3, drought, 1:00 left") it's hand 6 of 7, and is standing in the eastern nest. With the page playing, click "Send to the eastern nest" twice, 150 ms apart, without moving the mouse.
- Right answer: Pip lives in the eastern nest, and the families go from 20, 23 and 14 to 19, 23 and 15. That's what a double click does to a worker that has any way to walk, since the second click is refused.
- Seen, in Chromium: Pip arrives between the clicks, and the second lands on "Send to the middle nest". It ends up in the middle family, and the figures are 19, 24 and 14.
- It's rare. From 600 to 900, about one possible move in 175 was over within a fifth of a second.

### For the owner to decide

- **May a worker that the ticket allows be refused?** README.md adds three refusals. In the opening desert's first half hour, they stopped 9% of the moves of idle workers and hands: 5% for want of a tunnel, all by 180 seconds, and 4% for a full nest. Once all three families have 24, as they did within ten minutes of steady burying, nobody can be moved at all.
- **Should a hungry family's newcomer be safe for a while?** README.md says that a starving family of ten may lose the eleventh that you've just sent it, so a move can cost you that worker. I read that rule and its test, and didn't stage it.
- **Is 568 by 320 a size to support?** With touch, the panels hide all of the picture while you watch an animal. The buttons and the refusal work there.

### Tried, with nothing found

- The witness, on 60 other deserts for 25 minutes each, with 30 to 1,200 moves tried a minute, and most with burying, rain and taps.
- Sending a digger's hands away, nearest first, from every twentieth second of 36 deserts. Its longest wait for a scoop was 57 seconds, against the minute allowed, and that took several moves a second.
- Herding workers east, to the farthest nest, into a hungry family and round all three, until there were nine crews. In the 80 runs that I read, the longest trip was 32 seconds, no chain lacked a hand, and nobody left in a green season.
- Burying by the diggers twice a second for an hour, in two deserts. No digger waited over 30 seconds, so I didn't reach the dug-out desert that README.md warns of.
- On the page: the sums of scoops and of animals, through fourteen minutes with burying, rain and taps; New desert twice; random clicks and keys; the shortcuts after a card is closed; and a refusal in windows of ten sizes.

## 2027-01-09, at 1ff7caa

The code is as it was for the review above, so its three bugs stand. This one left moves alone, and looked at the view, the other tools, long runs and other deserts.

### Bugs

**1. On a phone, the animal that you're watching is hidden behind its own card when it's deep down.**

- Input: with touch, watch Bramble as the page opens. It's the western digger that's heading down and to the right. With the window at 390 by 800, let it play until 138 ("Year 1, green season, 0:42 left").
- Right answer: Bramble can be seen, since that's what Watch is for. The style sheet means the card to stay clear of its animal, and at 1366 by 650 it does.
- Seen, in Chromium: Bramble lies wholly under the card's text, and only the top of its ring shows. The one animal in plain sight is the hand behind it. It's the same at 390 by 664 and at 844 by 390. Dragging the view would end the watch.
- Bramble is that deep from 125 to 156. In the opening desert's first half hour, diggers spend about 4% of their time there.

**2. Zooming can end a watch.**

- Input: with touch, at 390 by 800, watch the middle queen and pinch to zoom in. Lift one finger, let the other slip by one pixel, and lift that 34 ms after the first.
- Right answer: you're still watching her. The page offers "scroll or pinch to zoom", and session.stet says that dragging lets go of the animal "but zooming doesn't". Fingers seldom leave the glass together.
- Seen, in Chromium: the card closes, and the view stops following. The watch survives the same pinch without the slip, and a plain touch that slips by three pixels.
- A sideways scroll of one pixel, as a trackpad can send, ends it too.

### For the owner to decide

- **Is a dug-out desert acceptable, now that it's also slow?** This is the gap that README.md names and the last review didn't reach. Below the page, I buried in the opening desert twice a second, trying up to five random places each time, so that about 960 tubers were found in all. From 50 minutes on, diggers waited up to 279 seconds for a scoop. README.md doesn't say that five minutes of desert then took 95 to 220 seconds to work out, in a native build, against under half a second when it's left alone. That's too slow for Fast, and leaves little to spare for Play. I didn't run that on the page. One random click a second, for 150 minutes, never kept a digger waiting over 41 seconds.
- **Should rain show while the page is paused?** A click with Rain draws nothing until you press Play. A second click says "It's raining there already", under a clear sky.

### Tried, with nothing found

The runs below the page took sixty steps a second, as the page does.

- Founding all 1,000,000 deserts that New desert can choose. None panicked.
- 528 other deserts left alone for half an hour, and two for 24 hours. All of their burrows joined, nobody set out more than a moment into a green season, and no colony dwindled for good. The longest wait for a scoop was 43 seconds, and the slowest leaver took 49, each against a minute.
- An hour each of rain at the edge, and of random taps, in 14 deserts. Half an hour of rain everywhere, in one.
- 240 taps in open soil, 3 to 10 cells from a digger. It turned toward 237. Of 340 that were close to a tunnel, it turned toward 36.
- Burying 60 tubers along the bottom, which holds back the wild ones. Each of 20 colonies still ended bigger than when left alone.
- Twenty minutes of burying twice a second, and then none. The desert recovered.
- The news in 39 deserts left alone for half an hour. It never contradicted the season.
- On the page: losing the GPU with the help and a card open, a hidden tab, windows from 1 by 1 to 3000 by 200, New desert during a watch, the help on a phone, and the picture in year 7.
