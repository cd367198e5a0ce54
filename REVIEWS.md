# Reviews

## 2027-01-09, of fdbe8f7

**What I tried.** I played the built site in Chromium, with a mouse, keys and touch: false starts, two
tabs, reloads, double taps, held keys, keys under a dialog, 16 screen sizes, damaged saves, full
storage, a farm of 30 years and a five-minute Open. I also ran 9,000 outings over all six fields, half
with well-trained dogs in silence and half with random dogs and whistles. None broke the rules on the
pen, walls, earshot, counting standoffs or habits at the trials. Each replayed the same, and every
well-trained dog penned her sheep. I didn't try sound, another browser or a real phone.

### Bugs, worst first

**1. A question that's left open in one tab gives up a different outing, or a different summer.**
- Input: in year 2, send Jill at the trial, press "Retire from the trial" and leave the question open.
  In a second tab, end that trial, go on to the Open, send Moss and pause. The first tab now shows the
  Open, and still asks "Retire from the trial?". Press "Retire".
- Right: the Open is untouched. The yes was about Jill's trial, which is over, and there's only one run
  at the Open.
- Seen: Moss is retired from the Open, with no points and no way back.
- Likewise, leave "Go straight to the trial?" open in September of year 1, and play on to April of year
  2 in a second tab. "Go to the trial" then throws away all six of the new pup's practices.

**2. "False start" doesn't fit a phone that's held sideways.** The ticket says that it must. Send a dog
to a practice, with touch on, and don't scroll.

| Screen | Year | Seen |
|-|-|-|
| 844×390 | 2 | The page is 930 wide. The button spans 786 to 912, so over half is off the right edge, along with the end of the dog's gauges and of the tips. |
| 852×393, 896×414 | 2 | The same page, with 60 and 16 pixels of the button cut off. |
| 844×390, 852×393 | 1 | The page is 876 wide, and 14 and 6 pixels are cut off. |
| 568×320, 667×331 | 1, 2 | The button spans 341 to 385 down the page. It's wholly below the screen, with "Pause" and "Call her home", and nothing shows that they're there. |
| 640×360, 800×360 | 1, 2 | Only the top 19 of its 44 pixels show, and its words are cut through. |

Scrolling reaches it, but the fifteen seconds run meanwhile. The widths may vary with a phone's fonts.

**3. She can favor the side that she was sent to less, and the caption says the opposite.**
- Input: take a new pup to the paddock with Clover and Button, and press ← about twice a second for the
  whole practice. Next month, press → in the same way for 66 seconds, and call her home. Counting one
  whistle in two seconds, that's 33 lefts and 29 rights, with no standoff. Skip to the trial, and send
  her in silence.
- Right: she goes left. README.md says that beyond earshot "she takes the side that she has been sent to
  most in practice".
- Seen: her lean is 0 after the first month and 58 after the second. Out of earshot, the caption is "She
  runs out to her right, the way you've sent her most."

### For the owner to decide

Each of these is a gap that README.md or a claim names. I tried them.

- **"False start" goes as soon as a ewe turns on her,** where the ticket offers it for fifteen seconds. A
  new pup went to the paddock with Agnes and Duchess, and it had gone after 8. So picking the wrong dog,
  which is the ticket's own example, can still cost the month. README.md asks this question too.
- **"Needs your help" can't always be won with help.** For a pup with a nerve of 16 and an eye of 50, that's
  Mabel's card, at an edge of −8. Kept lying down from the first tick, the pup loses in 5 of Mabel's 11
  moods. In an ordinary mood, a new pup at −8 loses if the whistle is half a second late. The paddock
  gives no warning of this.
- **A frozen tab's whistles can become the month's practice.** It missed a false start and the same plan
  being sent again. "Carry on" there saved the abandoned outing, with its whistle, over the new one.
- **With storage full, a reload undoes a lost standoff,** which the owner has accepted. It now brings
  back "False start" too. The page did warn that it couldn't save.

## 2027-01-09, a second look, of a61f2bf

The code is the same as in the review above, so its bugs still stand, and aren't repeated here.

**What I tried.** In Chromium, I tried the moment that a fetch ends, nine of the game's screens at five
sizes, high contrast, dark mode, the keyboard's focus, sorting the flock book, the Back button after
another tab had played on, storage that's blocked, and a second tab following a long Open. I checked which
notes are sounded, and that the switch silences them. I played nine years from an empty browser, and each of
the 35 results read the same after a reload. I also ran about 5,400 simulated outings, to compare the cards,
the judge's advice and the white ring with what really happens. I didn't listen to the sound, or try a
screen reader, another browser or a real phone.

### Bugs, worst first

**1. On a phone that's held sideways, a late whistle throws away the judge's card, and a second one picks
the next pup or the dog for the Open.**
- Input: at 800×360 with touch on, send the pup at the trial in year 3. Tap the middle of "Right" 0.2
  seconds after the last ewe goes in, and again 0.7 seconds later, which is how long that whistle lasts.
- Right: the results stay up. The fetch ends by itself while the player is still whistling at the gate, and
  a whistle is no choice of dog.
- Seen: the first tap pressed "On to the Open". The marks, the advice and the placings can't be brought
  back, since the flock book has only her place and points. The second pressed "Send Jill", so Moss could
  no longer be entered, and the Open couldn't be passed.
- In year 1, at 667×331, the same taps pressed "Raise a pup of Moss's" and "Keep Jill". The first pup of the
  litter was kept for good. After a practice, one late tap skipped the debrief.
- One late tap also closed the results at 568×320, 640×360 and 740×360. It didn't at 667×375, 844×390,
  932×430 or three upright sizes. A second tap only a quarter of a second after the first is ignored.

**2. In high contrast, a standoff has no bars.**
- Input: turn on forced colors, as Windows' contrast themes do, in light or dark. Take a new pup to the
  paddock with Agnes and Duchess, and wait for one to turn on her.
- Right: her courage, its halfway notch and the ewe's resolve can be seen. The help says that "whoever's
  bar runs out first backs down", and calling her off depends on the notch.
- Seen: "Moss's courage" and "Duchess's resolve" head an empty box, with no figures. The gauges lose their
  bars too, but keep their figures. In the light theme, the sound button can hardly be seen.

**3. On a phone that's held sideways, a standoff's bars hide the dog and the ewes.**
- Input: at 667×331 or 800×360, take a pup with a nerve of 30 to the paddock with Pansy and Mabel, in
  silence. Look two seconds after Mabel turns on her.
- Right: the dog and the ewe are in view, as they are on a desktop.
- Seen: the bars cover all three animals, and only Mabel's name shows. At 844×390 the dog is hidden too.

**4. A question's title runs into the line below it.** Press "Skip to the trial", or "Start a new farm" in
the help. The two lines should be clear of each other. They overlap by 4 pixels, on a desktop and on a
phone, so the tails of the title's letters touch the words below. Both can still be read.

### For the owner to decide

Each of these follows a rule that README.md gives. I tried them.

- **"An easy win" can be lost with no whistle,** since a card goes by her nerve as she sets out, and other
  ewes can lower it first. On a farm with seed 8, in April of year 2, a new pup with instincts of 50 went to
  the paddock with Button, Bramble and Duchess. She lost twice to each of the other two, and then to Button,
  her easy win. The plan warned only of Bramble. At the trial, where the ewes can't be picked, 11 of 150
  random dogs lost their first standoff with an easy win.
- **The judge says "Work on her balance" when that can't help.** A dog with 100 in every skill got 14/20 for
  Line, and that advice. Over 150 silent trials at each level, Line averaged 14.5 at a balance of 70, and
  14.3 at both 85 and 100. None of about 3,000 complete silent fetches got full marks for it, so the advice
  always showed. A player who follows it may spend an older dog's practice on it for no gain in Line.
