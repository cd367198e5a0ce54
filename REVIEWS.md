# Reviews

## 2027-01-09, of fdbe8f7

**What I tried.** I played the built site in Chromium, with a mouse, keys and touch: false starts, two
tabs, reloads, double taps, held keys, keys under a dialog, 16 screen sizes, damaged saves, full
storage, a farm of 30 years and a five-minute Open. I also ran 9,000 outings over all six fields, half
with well-trained dogs in silence and half with random dogs and whistles. None broke the rules on the
pen, walls, earshot, counting standoffs or habits at the trials. Each replayed the same, and every
well-trained dog penned her sheep. I didn't try sound, another browser or a real phone.

### Bugs, worst first

**1. A question that's left open in one tab gives up a different outing, or a different summer.**
- Input: in year 2, send Jill at the trial, press "Retire from the trial" and leave the question open.
  In a second tab, end that trial, go on to the Open, send Moss and pause. The first tab now shows the
  Open, and still asks "Retire from the trial?". Press "Retire".
- Right: the Open is untouched. The yes was about Jill's trial, which is over, and there's only one run
  at the Open.
- Seen: Moss is retired from the Open, with no points and no way back.
- Likewise, leave "Go straight to the trial?" open in September of year 1, and play on to April of year
  2 in a second tab. "Go to the trial" then throws away all six of the new pup's practices.

**2. "False start" doesn't fit a phone that's held sideways.** The ticket says that it must. Send a dog
to a practice, with touch on, and don't scroll.

| Screen | Year | Seen |
|-|-|-|
| 844×390 | 2 | The page is 930 wide. The button spans 786 to 912, so over half is off the right edge, along with the end of the dog's gauges and of the tips. |
| 852×393, 896×414 | 2 | The same page, with 60 and 16 pixels of the button cut off. |
| 844×390, 852×393 | 1 | The page is 876 wide, and 14 and 6 pixels are cut off. |
| 568×320, 667×331 | 1, 2 | The button spans 341 to 385 down the page. It's wholly below the screen, with "Pause" and "Call her home", and nothing shows that they're there. |
| 640×360, 800×360 | 1, 2 | Only the top 19 of its 44 pixels show, and its words are cut through. |

Scrolling reaches it, but the fifteen seconds run meanwhile. The widths may vary with a phone's fonts.

**3. She can favor the side that she was sent to less, and the caption says the opposite.**
- Input: take a new pup to the paddock with Clover and Button, and press ← about twice a second for the
  whole practice. Next month, press → in the same way for 66 seconds, and call her home. Counting one
  whistle in two seconds, that's 33 lefts and 29 rights, with no standoff. Skip to the trial, and send
  her in silence.
- Right: she goes left. README.md says that beyond earshot "she takes the side that she has been sent to
  most in practice".
- Seen: her lean is 0 after the first month and 58 after the second. Out of earshot, the caption is "She
  runs out to her right, the way you've sent her most."

### For the owner to decide

Each of these is a gap that README.md or a claim names. I tried them.

- **"False start" goes as soon as a ewe turns on her,** where the ticket offers it for fifteen seconds. A
  new pup went to the paddock with Agnes and Duchess, and it had gone after 8. So picking the wrong dog,
  which is the ticket's own example, can still cost the month. README.md asks this question too.
- **"Needs your help" can't always be won with help.** For a pup with a nerve of 16 and an eye of 50, that's
  Mabel's card, at an edge of −8. Kept lying down from the first tick, the pup loses in 5 of Mabel's 11
  moods. In an ordinary mood, a new pup at −8 loses if the whistle is half a second late. The paddock
  gives no warning of this.
- **A frozen tab's whistles can become the month's practice.** It missed a false start and the same plan
  being sent again. "Carry on" there saved the abandoned outing, with its whistle, over the new one.
- **With storage full, a reload undoes a lost standoff,** which the owner has accepted. It now brings
  back "False start" too. The page did warn that it couldn't save.
