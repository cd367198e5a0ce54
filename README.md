# A Pup Among Sheep

This is a game in a web page. You bring on a young sheepdog by choosing the sheep that she practices
with, and both she and the flock remember who backed down.

You pick a pup from a litter of three, and have one practice a month from April to September. At the
trial in October she has to fetch all eight ewes from about twice as far as your whistle carries, so
she has little to go on but her instincts and what you've taught her. Then you raise one of her pups,
while she stays in work and can run in a harder contest, the Open. A year takes ten to fifteen minutes,
and the farm is saved in the browser as you go.

## Starting the game

You need Stet, and Node 22.15 or later. Run this in the project's folder, and then open
http://127.0.0.1:8080 in your browser.

    stet run --watch

Stet's pages are experimental, and the game has only been tried in Chromium.

## Your first practice

1. The page shows three pups, called Fly, Moss and Tess. Press **Keep Fly**.
2. The plan for April has the paddock picked already, where she can always hear you. Pick **Clover** and
   **Button**, who are the two meekest ewes, and press **Send Fly**.
3. Read the tips and press **Away you go**. She has 1:15 to put both ewes in the pen at the top.
4. As she sets off, press **↓**, and the caption says "She lies down to your whistle." Press **←**, and
   it says "She goes left to your whistle." The third whistle is **→**, and the buttons on the field do
   the same as the keys. **P** pauses.
5. Whistle her left or right toward the white ring behind the sheep, which teaches her balance. Lie her
   down when a red ! shows, which teaches her steadiness. In silence she follows her own head.
6. A ewe may turn and face her, which is a *standoff*. Keep her lying down to help her win it, since
   moving a ewe builds her nerve.
7. The practice ends when both ewes are in or the time is up, and the panel shows what she learned.
   Press **On to May** to plan the next one.

Every farm has its own luck, so your pup won't work just as another did. **How to play**, in the top
bar, has advice for the rest of the summer.

## The rules, and how each is checked

Each rule below is either proved or only tested. A proof covers every input, but says nothing of a call
that panics or never ends. The proofs are about the game itself, in site/src/rules, apart from the two
that are marked as being about the page. That the page passes on your picks and whistles, and shows what
came of them, is only tested. Nothing checks how it sounds.

An *outing* is one practice or one contest, and a *contest* is the trial or the Open. An outing is
*closed* when you go on from its debrief or its results.

### The year

These are proved.

- **A year has six practices at most.** Each one that's closed takes a month from April to September,
  and no month comes round twice in a year.
- **The trial and the Open are each run once, by the dog who was sent.** Neither can be dropped or given
  to another dog before it's closed.
- **A year has one Open at most, run by an older dog in work.** From year 2 it follows the pup's trial
  however that ended. You enter one dog or pass, and the year ends when it's closed or passed.
- **A pup inherits each instinct** as her parents' average, give or take her place in the litter and
  ten points of luck, which come to 35 at most. She has none of their training. Her mother is last
  year's pup. No outing changes an instinct.

These are only tested.

- The calendar shows where the year stands. Skipping to the trial gives up the rest of the practices for
  every dog.
- Each month's plan starts with the pup and no ewes. It keeps last month's field, except that April
  starts in the paddock.
- A season is fair. Any of the first pups can be brought on to win, and a simulated handler scores far
  better for picking ewes that stretch her and for whistling well.

### A fetch

These are proved.

- **A fetch is complete only when every sheep is inside the pen,** and it's complete on the first
  tick that they are. A sheep in the gateway isn't inside, and one who's wholly past it is.
- **The sheep in the field are the ones who were picked,** each of them once, from start to finish.
  That's two to four for a practice, and all eight for a contest.
- **While the game is paused, time moves nothing in the field.** This one is about the page.

These are only tested.

- How the animals move is only tested, and so is the rule that nobody gets through a wall.
- The trial starts beyond earshot.
- The game pauses when its window loses the focus.

### Whistles

These are proved.

- **Out of earshot, a whistle changes nothing at all,** and the dog is under no order there, not even
  one that she heard on her way out. Earshot is fifty meters from the handler, to a centimeter.
- **Out of earshot, or in silence, each move is her own.** She waits at the start, faces a ewe in a
  standoff, backs away from one who has beaten her, or chooses for herself. Out of earshot, the way that
  she was last circling doesn't sway her next choice.
- **In earshot, she takes the move that's whistled,** until its time is up, another whistle replaces
  it or she runs out of earshot. In a standoff, lying down is the only one that she can take. A whistle
  that's quickly repeated, as by a held key, is never ignored if it would give her a different order or
  call her off.
- **No whistle at a contest changes her favored side, balance or steadiness.** She obeys there as she
  does anywhere, and standoffs count as they do anywhere.

These are only tested.

- Where a move carries her is only tested. Left and right are the dog's own, so left is clockwise. The
  pen is at the top, so they match the screen whenever she's behind the sheep.
- The moves that she chooses for herself follow her instincts and her training.
- In earshot she keeps to the side that she was sent for her outrun. Beyond it she takes her favored
  side, which is her left if her *lean* is 50 or less, and otherwise her right.
- Her lean starts at 50. In practice, each counted left lowers it by 2 and each counted right raises it
  by 2, and it stops at 0 and 100. Only one whistle in two seconds counts.
- In practice, a well-timed whistle teaches her balance or steadiness, and a flurry teaches no more than
  one. At a contest the page promises no lessons.
- Her range grows when she works far out, at the trial too.

An L and an R beside her show which way each whistle will send her. No test looks for them.

### Standoffs

A dog's *edge* is how much stronger she is than a ewe, and is negative if she's weaker. The ewe's mood
moves it by up to 5 either way in each standoff, so it may be worse than the one that her card goes by.

These are proved.

- **Each ewe has her own record with each dog,** which starts clean. Every standoff between them that
  ends is counted there once, as won, lost or called off. A ewe who stayed at home keeps hers, and no two
  dogs are known by the same number.
- **Whoever's will runs out first backs down,** unless the dog dives in or is called off. While she's
  told to lie down she never dives. If she's kept down from the very start, and her edge is −8 or better
  after the ewe's mood, her courage never falls behind the ewe's resolve.
- **From any moment of a standoff, keeping her lying down wins it whenever silence would have.** A
  dive shifts a ewe only if she's already wavering, and lying down from then on would have won too.
  After any other dive, the dog backs down.
- **When a ewe gives way, the dog's nerve rises,** up to 100, and a more defiant ewe never teaches
  less. One whose defiance matches her nerve teaches at least 6, and one 15 below it teaches 1.
- **When the dog backs down, that ewe's defiance of her rises,** unless it's already 100. The dog
  gains no nerve, and becomes wary of that ewe.
- **Nerve, defiance and wariness change only when a standoff is won or lost,** and not when she's called
  off. In the next one, more nerve gives her a greater edge, and more defiance a smaller one.
- **Every standoff that starts has been won, lost or called off by the time the fetch ends.**
- **A standoff that has been saved can't be taken back.** Each later save of an outing replays all
  that the one before did, and closing the outing keeps all that it taught the dog and the flock,
  though winter may then come.

These are only tested.

- Who wins a whole standoff from a given edge is only tested, and so is when a ewe starts one. Wariness
  of a ewe lessens the dog's edge over her.
- A ewe stops challenging for the day once she has given way, or has won twice. One whom the dog has
  far outgrown doesn't challenge at all.
- Left or right calls her off a standoff, after its first second. That counts as backing down if she
  has less than half her courage, and otherwise as called off.
- If a fetch ends by itself, or is stopped while she's out of earshot, a standoff runs its course. She
  stays down for the rest of it if she was lying down to your whistle, and otherwise has no help. So
  lying down does as well as silence within a whole fetch too, even if time runs out.
- A ewe's card allows for the dog's temper, as she is when she sets out. "An easy win" needs an edge of
  6, and that she'd win with no whistle in each of the ewe's moods. Failing that, "A fair match" needs
  an edge of 0, and that she'd win with no whistle on an ordinary day. Any other ewe, down to an edge
  of −8, "Needs your help".
- The page warns of a risky plan, such as a ewe who needs your help on any practice field but the paddock.

### False starts

If you send the wrong dog, or pick the wrong field or ewes, "False start" takes you back to the plan.

These are proved.

- **A false start is allowed exactly when** the saved practice hasn't ended, has run for less than fifteen
  seconds, has had no standoff and is the one on your screen. So the offer ends when a ewe turns on her,
  it never undoes a standoff, and a contest has none.
- **It drops the outing, and changes nothing else on the farm.** So it uses up no month, she's just as she
  was before she was sent, and no number of them makes a dog any better.

These are only tested.

- Telling that the saved practice is the one on your screen is only tested, and so is when the button
  shows. It works out of earshot, while paused and after a reload.
- It asks nothing, and goes back to that month's plan with the same dog, field and ewes picked, in every
  open tab. Like any picks, those last until a reload.
- There may be any number of them, and the same plan starts with the ewes in the same places all month.
- When the button goes it leaves a gap, so the buttons beside it stay put. "Pause" is between it and
  the button that calls her home, since a phone gives a tap at the edge of a gap to the nearest button.

### The kennel and the winter

These are proved.

- **A dog stays in work for the two years after her own, and then retires.** Any dog in work can take one
  of the practices in the pup's place. Only they and the pup can be sent, and only a false start lets a
  dog be swapped.
- **An outing changes only the dog who ran it,** and the ewes' records with her. A retired dog never
  changes, and nor do the records with her.
- **As a year ends, each dog who'll be in work next year has exactly one winter.** She loses 20 of her
  balance, steadiness and range. Winter takes none below 10, and leaves one that's already lower. What's
  written down for spring is what she lost, and nothing else changes a dog but her own outings.

These are only tested.

- The page offers just the dogs who can be sent.
- What winter took is shown while the pup is chosen, and in April.

### The Open

The Open is a double fetch on the trial ground, under every rule of the trial. What's particular to the
fetch is only tested.

- Clover, Pansy, Thistle and Bramble graze in Lot 1, and the other four in Lot 2. The lots start fifty
  meters apart and beyond earshot, and each stays put until she disturbs it.
- She always brings Lot 1 first, and goes back for Lot 2 once all four are in.
- Its time limit is 5:00, and its par for Time is 1:55. Line averages the two lots, and each one's line
  starts from where it stood when she turned to it.
- A simulated handler, who looks up once a second, brought on 60 pups and ran each in the next year's
  Open. After two practices in the paddock they averaged 80 points, and won 12 times. After none they
  averaged 68, and won twice. A fetch that wasn't complete counts as 0.

### The judge

At a contest, the judge gives marks under five headings: Outrun, Line, Manner, Authority and Time.

These are proved.

- **A contest gives points only for a complete fetch of all eight,** and no score changes once its outing
  is closed.
- **Each heading that lost marks names the skill to work on,** unless that skill stands at 100. Line and
  Time name her balance only if it's under 70.

These are only tested.

- The marks themselves are only tested. Each standoff that's called off costs 3 of them.
- The advice goes by her skills as the fetch ends. A dog at her last Open still gets it.
- A place is worked out afresh from the score and the year's rivals. The trial's rivals score 88, 79, 68,
  54 and 36, and the Open's score 89, 84, 78, 71 and 62, give or take 3 from year to year.

### Presses that you didn't mean

These are proved.

- **Starting over, skipping to the trial and passing the Open each need a yes from you.** This one is
  about the page.
- **A yes gives up only what it was asked about.** On another farm it changes nothing. A yes to "Start
  over" applies to that farm however far it has been played since. Any other yes changes nothing in
  another year, month or contest, stops no practice and leaves a fetch that has ended as it is. If nothing
  has moved on, it does what was asked.

These are only tested.

- Retiring from a contest needs a yes too, and stops the fetch wherever it was last saved.
- A question is about the farm that was on the screen as it was asked. After a yes that comes too late,
  the tab shows the farm as it stands, even if it missed another's saves.
- For two seconds after a fetch ends by itself, complete or out of time, a tap where a whistle was
  presses nothing. The same goes for a fetch that's cut short by another tab's save. The rest of the
  screen works at once. If a whistle's button had the focus, the debrief's takes it only after that.

### Saves and tabs

One rule is checked each time that the farm is read. A save is used only if its dogs' years, its Opens,
its month and its outing's plan fit together. Otherwise you're told and a new farm is started, and the old
text is kept in the browser under "farm.unread".

These are only tested.

- A reload brings back the farm, even in the middle of an outing. The outing is saved as its plan and its
  whistles, and is played again from those. A standoff is saved on the tick that it ends.
- If two tabs disagree about an outing, the one that saved first stands, and the other takes it up.
- A tab that missed another's saves keeps no pup, sends no dog and closes no results in a month or a
  contest that it wasn't showing.
- Older saves still open. A farm from before the kennel has its last two dogs in work, just as they
  finished their trials.

### Screens

These are only tested.

- From 568×320 up, the page is no wider than the screen. While she's out, the whistles and the buttons that
  stop or pause the outing are in view without scrolling, and are at least 44 pixels high. The page fits a
  phone that's held upright too.
- To make room on a small phone that's held sideways, the flock book, help and sound buttons move to the
  bottom row while she's out. On a larger one, the panel beside the field gets narrower.
- In high contrast, light or dark, the bars of a standoff and of the gauges, the halfway notch and the sound
  button take the theme's own colors. test/high_contrast.mjs reads that from pictures.
- The tests read back the page's figures, work its controls, and look at a few points of its picture and
  of the corner map.

## Limits

- The caption's "the way you've sent her most" can be wrong once her lean has reached an end.
- On a phone held sideways, a standoff's bars can hide the dog and the ewes.
- A question's title touches the line below it.
- At 320 pixels wide, the bars of the plan's gauges are only about 3 pixels long.
- An outing that isn't closed replays by the newest rules, even a trial that's showing its results.
- A save's records aren't checked, so editing it by hand may undo a standoff. So may a reload, if the
  browser had no room for the save, which the page warns of.
- If a tab is frozen while another takes a false start and sends the very same plan, it can't tell the
  two outings apart. Carrying on there may make its own whistles that month's practice.
- A farm is known by its seed, which is one of a million, and is never that of the farm that it replaced.
- The first litter may be drawn afresh on each reload, until a pup is kept.
- A farm from before the game counted the standoffs that were called off has none counted for its
  closed outings.
- A build from before the kennel can't read a farm on the day of an Open. At other times it drops the
  Opens' results, and takes an older dog's unclosed practice for the pup's.

## The code

SPEC.md is the owner's brief. These commands check the game and build it, and the tests need Chromium.

    stet test --scripts # runs the tests, which takes a few minutes
    stet prove          # proves the claims
    stet release        # writes the site to site/dist

| In site/src | What's there |
|-|-|
| rules/ | The whole game, with no vars or views. Start at run.stet, and then read scene.stet, calendar.stet and farm.stet. |
| rules/history, rules/retelling | For proofs alone: what any stretch of play may change, and why a later save takes nothing back. |
| home, plan, session, backdrop | The saved farm, the next outing, the present one, and the field between outings. |
| controls, pace, sound | The keys, the ticks that each frame brings, and what's heard. |
| questions, late_whistles | The guards against presses that weren't meant. What a yes does is in rules/question.stet. |
| commentary, warnings, words, numbers | What's said during an outing, what's said of a plan, other descriptions, and how numbers are written. |
| app, stage, hud, flock_book, help, portrait | The page's frame, the canvas, what's laid over it, the two books, and the animals' small pictures. |
| panels/ | The panel beside the field, which is choosing, planning, working, debrief or results. The other files are their parts. |
| paint/ | What's drawn on the canvas. Each animal is a heap of balls and rods, so there are no pictures to load. |

The styles are in site/style.css, which begins by listing its layouts.

A module's own tests are beside it, as rules/judge.tests is, and the rest are filed by subject.

| In site/src | What's tested there |
|-|-|
| rules/kennel, false_start, double_fetch, seasons | Rules that span modules: the dogs in work, false starts, the Open's two lots, and whole simulated seasons. |
| page_tests/choosing, planning, working, judging | Each panel in turn. The debrief is in working, and the results are in judging. |
| page_tests/calendar, flock_book, help, controls, picture | The other parts of the page. |
| page_tests/false_start, kennel, open, questions, late_whistles | How the page carries out those rules. |
| page_tests/saves, other_tabs | Reloads, and older or damaged saves. Two tabs at once, and every save that a tab misses. |
| page_tests/screens | What fits on each size of screen. |
| app.tests | Only that random clicks don't break the page. |
| rules/helpers, rules/farm_helpers, page_tests/farms, page_tests/browsing | Nothing, since these have the dogs, the farms and the steps that the tests share. |

The page uses Stet's look, icons, dialogs, tabs, tooltips, shortcuts and data table. It leaves out toasts,
since news of a lesson belongs on the field beside the dog, and a corner would take the player's eye
off her.
