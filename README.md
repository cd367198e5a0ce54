# A Pup Among Sheep

A game in a web page. You bring on a young sheepdog by choosing the sheep that she practices with,
and both she and the flock remember who backed down.

Pick a pup from a litter of three. Each month from April to September, choose a field and two to
four ewes, and guide her with three whistles: **←** left, **→** right and **↓** lie down, or the
buttons on the field. **P** pauses. In October she has to fetch all eight ewes from about twice as far as
your whistle carries. Then you can raise one of her pups, while she stays in work for two more
years and can run in the Open. A year takes ten to fifteen minutes, and the farm is saved in the browser
as you go.

    stet run --watch    # serves it at http://127.0.0.1:8080
    stet test --scripts # needs Node 22.15 or later, and Chromium
    stet prove
    stet release        # writes the site to site/dist

It's written in Stet, whose pages are experimental. It has only been tried in Chromium.

## False starts

- "False start" is offered while less than fifteen seconds have run on a practice's clock, until a
  standoff starts or the outing ends. It works out of earshot, while paused and after a reload. The trial
  and the Open have none.
- It never undoes a standoff, which is why the offer ends when a ewe turns on her.
- It asks nothing, and goes back to that month's plan with the same dog, field and ewes picked, in every
  open tab. Like any picks, those last until a reload.
- The month isn't used up, and she's just as she was before she was sent. There may be any number of
  false starts, and the same plan starts with the ewes in the same places all month.
- When the button goes it leaves a gap, so the buttons beside it stay put. "Pause" is between it and
  the button that calls her home, since a phone gives a tap at the edge of a gap to the nearest button.

## Presses that weren't meant

- For two seconds after a fetch ends by itself, complete or out of time, a tap where a whistle was
  presses nothing. The same goes for a fetch that's cut short by another tab's save. The rest of the
  screen works at once. If a whistle's button had the focus, the debrief's takes it only after that.
- A yes applies only to the month, trial or Open that it was asked about, and "Start over" only to that
  farm, however far it has been played since. Otherwise it changes nothing, and the tab shows the farm as
  it stands, even if it missed another's saves. "Retire" stops the fetch wherever it was last saved, unless
  it has ended.
- In the same way, a tab that missed another's saves keeps no pup, sends no dog and closes no results in
  a month, trial or Open that it wasn't showing.

## Screens

- From 568×320 up, the page is no wider than the screen. While she's out, the whistles and the buttons that
  stop or pause the outing are in view without scrolling, and are at least 44 pixels high.
- To make room on a small phone that's held sideways, the flock book, help and sound buttons move to the
  bottom row while she's out. On a larger one, the panel beside the field gets narrower.
- In high contrast, light or dark, the bars of a standoff and of the gauges, the halfway notch and the sound
  button take the theme's own colors.

## The kennel and the Open

- A dog stays in work for the two years after her own, and then retires. Any dog in work can take one
  of the six practices in the pup's place. Each litter's mother is last year's pup.
- As a year ends, each dog who'll be in work next year loses 20 of her balance, steadiness and range.
  Winter takes none below 10, and leaves one that's already lower.
- From year 2, the pup's trial is followed by the Open, however it ended. You enter one older dog who's
  in work, or pass. It's a double fetch on the trial ground, under every rule of the trial. Clover,
  Pansy, Thistle and Bramble graze in one lot, and the other four in another.
- The Open's time limit is **5:00**, and its par for Time is **1:55**. Its rivals score **89, 84, 78, 71
  and 62**, give or take 3 from year to year. The trial's score 88, 79, 68, 54 and 36.
- A simulated handler, who looks up once a second, brought on 60 pups and ran each in the next year's
  Open. After two practices in the paddock they **averaged 80 points**, and won 12 times. After none they
  **averaged 68**, and won twice. A fetch that wasn't complete counts as 0.
- At either trial, each heading that lost marks names the skill to work on, unless that stands at 100
  when the fetch ends. Line and Time name her balance only if it's under 70. A dog at her last Open
  still gets advice.
- A farm that was saved before all this has its last two dogs in work, just as they finished their
  trials.

## Its rules

These are proved, except where a rule says otherwise. All but the last are about the game itself, in
site/src/rules. That the page passes on your picks and whistles, shows what came of them and brings
back the saved farm after a reload is only tested. A proof says nothing of a call that panics or never
ends.

A dog's *edge* is how much stronger she is than a ewe, and is negative if she's weaker. The ewe's mood
moves it by up to 5 either way in each standoff, so it may be worse than the one that her card goes by.

- **A fetch is complete only when every sheep is inside the pen,** and it's complete on the first
  tick that they are. A sheep in the gateway isn't inside, and one who's wholly past it is. The trial
  and the Open give points only for a complete fetch of all eight.
- **The sheep in the field are the ones who were picked,** each of them once, from start to finish.
  That's two to four for a practice.
- **Out of earshot, a whistle changes nothing at all,** and the dog is under no order there, not even
  one that she heard on her way out. Earshot is fifty meters from the handler, to a centimeter.
- **Out of earshot, or in silence, each move is her own.** She waits at the start, faces a ewe in a
  standoff, backs away from one who has beaten her, or chooses for herself. Out of earshot, the way that
  she was last circling doesn't sway her next choice.
- **In earshot, she takes the move that's whistled,** until its time is up, another whistle replaces
  it or she runs out of earshot. In a standoff, lying down is the only one that she can take. Where a
  move carries her is only tested. A whistle that's quickly repeated, as by a held key, is never ignored
  if it would give her a different order or call her off.
- **No whistle at the trial or the Open changes her favored side, balance or steadiness.** She obeys
  there as she does anywhere, and standoffs count as they do anywhere.
- **Each ewe has her own record with each dog,** which starts clean. Every standoff between them that
  ends is counted there once, as won, lost or called off. A ewe who stayed at home keeps hers, no
  outing touches a record with another dog, and no two dogs are known by the same number.
- **In a standoff, whoever's will runs out first backs down,** unless the dog dives in or is called
  off. While she's told to lie down she never dives. If she's kept down from the very start, and her
  edge is −8 or better after the ewe's mood, her courage never falls behind the ewe's resolve.
- **From any moment of a standoff, keeping her lying down wins it whenever silence would have.** A
  dive shifts a ewe only if she's already wavering, and lying down from then on would have won too.
  After any other dive, the dog backs down.
- **When a ewe gives way, the dog's nerve rises,** up to 100, and a more defiant ewe never teaches
  less. One whose defiance matches her nerve teaches at least 6, and one 15 below it teaches 1.
- **When the dog backs down, that ewe's defiance of her rises,** unless it's already 100. The dog
  gains no nerve, and becomes wary of that ewe.
- **Nerve, defiance and wariness change only when a standoff is won or lost,** and not when she's called
  off. In the next one, more nerve gives her a greater edge, and more defiance a smaller one. That
  wariness lessens it is only tested. Every standoff that starts has been won, lost or called off by the
  time the fetch ends.
- **A standoff that has been saved can't be taken back.** Each later save of an outing replays all
  that the one before did, and closing the outing keeps all that it taught the dog and the flock,
  though winter may then come. No false start is taken once a standoff has started.
- **A false start drops the outing, and changes nothing else on the farm.** So it uses up no month, and
  no number of them makes a dog any better. It's allowed exactly when the saved practice hasn't ended, is
  under fifteen seconds old, has had no standoff and is the one on your screen. Telling that it's the
  same one is only tested, and so is when the button shows.
- **A year has six practices at most.** Each one that's closed takes a month from April to September,
  and no month comes round twice in a year.
- **The trial and the Open are each run once, by the dog who was sent.** Neither can be dropped or given
  to another dog before it's closed.
- **A pup inherits each instinct** as her parents' average, give or take her place in the litter and
  ten points of luck, which come to 35 at most. She has none of their training. Her mother is last
  year's pup. No outing changes an instinct.
- **An outing changes only the dog who ran it,** and the ewes' records with her. Only the pup or a dog
  of the last two years can be sent, and only a false start lets her be swapped. A retired dog never
  changes, and nor do the records with her.
- **Each dog in work has each winter exactly once,** as the year turns. It takes just what's given
  above, and what's written down for spring is what she lost. Nothing else changes a dog but her own
  outings.
- **A year has one Open at most, run by an older dog in work.** From year 2 it follows the pup's trial
  however that ended, and the year ends when it's closed or passed. No score changes once its outing is
  closed. A place is worked out afresh from the score and the year's rivals, which is only tested.
- **The judge never names a skill that's at 100,** nor a balance of 70 or more. Any other heading that lost
  marks names its skill. That the page goes by her skills as the fetch ends is only tested.
- **A yes gives up only what it was asked about.** On another farm it changes nothing. Unless it's to
  starting over, it also changes nothing in another year, month or contest, stops no practice and leaves a
  fetch that has ended as it is. If nothing has moved on, it does what was asked. That the page notes the
  farm that was on the screen as it asked is only tested.
- **Starting over, skipping to the trial and passing the Open each need a yes from the player.** That
  retiring does is only tested. While the game is paused, time moves nothing in the field.

These are only tested.

- How the animals move, that nobody gets through a wall, and that the trial starts beyond earshot.
- Which ewes are in which lot, that the lots start fifty meters apart and beyond earshot, that each
  stays put until she disturbs it, and that she brings one and goes back for the other.
- That the moves she chooses for herself follow her instincts and her training.
- Who wins a whole standoff from a given edge, and when a ewe starts a standoff.
- That lying down does as well as silence within a whole fetch too, even if time runs out.
- What whistles teach in practice, and that a flurry teaches no more than one.
- That her range grows far out, at the trial too, and that the page promises no lessons there.
- The odds on each ewe's card, the warnings about a plan, the judge's marks and placings, which
  dogs the page offers, and the calendar that it shows.
- That a false start brings back the plan, in a second tab too, that the ewes then start in the same
  places, and that the buttons fit a phone and stay put.
- That a late whistle presses nothing, on screens of many sizes.
- That the bars and buttons can be seen in high contrast, which test/high_contrast.mjs reads from pictures.
- That a season is fair. Any of the first pups can be brought on to win, and a simulated handler
  scores far better for picking ewes that stretch her and for whistling well. The Open's averages are
  tested too.
- That the page saves a standoff on the tick that it ends, and saves an outing as it was played.
- The rest of the page: its figures, its controls, a few points of its picture and of the corner map,
  pausing when its window loses the focus, reloading in the middle of an outing, two tabs at once, a
  tab that has missed another's saves, opening an older save, and a phone's screen, upright or sideways.

These are checked as it runs. A saved farm is read only if its dogs' years, its Opens, its month and
its outing's plan fit together. Otherwise the player is told and a new one is started, and the old text
is kept in the browser under "farm.unread".

Nothing checks how it sounds.

## Limits

- The caption's "the way you've sent her most" can be wrong once her lean has reached an end.
- On a phone held sideways, a standoff's bars can hide the dog and the ewes.
- A question's title touches the line below it.
- At 320 pixels wide, the bars of the plan's gauges are only about 3 pixels long.
- An outing that isn't closed replays by the newest rules, even a trial that's showing its results.
- A save's records aren't checked, so editing it by hand may undo a standoff. So may a reload, if the
  browser had no room for the save, which the page warns of.
- If a tab is frozen while another takes a false start and sends the very same plan, it can't tell the
  two outings apart. Carrying on there may make its own whistles that month's practice.
- A farm is known by its seed, which is one of a million, and is never that of the farm that it replaced.
- The first litter may be drawn afresh on each reload, until a pup is kept.
- A farm from before the game counted the standoffs that were called off has none counted for its
  closed outings.
- A build from before the kennel can't read a farm on the day of an Open. At other times it drops the
  Opens' results, and takes an older dog's unclosed practice for the pup's.

## Where the brief was silent

- At the Open she always brings Clover's lot first, which is Lot 1, and goes back once all four are in.
  Line averages the two lots, and each one's line starts from where it stood when she turned to it.
- Skipping to the trial gives up the rest of the practices for every dog.
- What winter took is shown while the pup is chosen, and in April.
- Left and right are the dog's own, so left is clockwise. The pen is at the top, so they match the
  screen whenever she's behind the sheep, and an L and an R beside her show the way.
- In earshot she keeps to the side that she was sent for her outrun. Beyond it she takes the side that
  she leans to. Her lean starts at 50. In practice each counted left lowers it by 2 and each counted right
  raises it by 2, and it stops at 0 and 100. Only one whistle in two seconds counts.
- Left or right calls her off a standoff, after its first second. That counts as backing down if she
  has less than half her courage. Otherwise it's counted as called off, which costs 3 marks at the
  trial.
- If a fetch ends by itself, or is stopped while she's out of earshot, a standoff runs its course. She
  stays down for the rest of it if she was lying down to your whistle, and otherwise has no help.
- A ewe's card allows for the dog's temper, as she is when she sets out. "An easy win" needs an edge of
  6, and that she'd win with no whistle in each of the ewe's moods. Failing that, "A fair match" needs
  an edge of 0, and that she'd win with no whistle on an ordinary day. Any other ewe, down to an edge
  of −8, "Needs your help", which the plan warns of on every practice field but the paddock.
- A ewe stops challenging for the day once she has given way, or has won twice. One whom the dog has
  far outgrown doesn't challenge at all.
- An outing is saved as its plan and its whistles, and is played again from those after a reload. So
  a standoff can't be taken back. If two tabs disagree about an outing, the one that saved first
  stands, and the other takes it up.

## The code

| In site/src | |
|-|-|
| rules/ | The whole game, with no vars or views. Start at run.stet, and then scene.stet and farm.stet. |
| rules/history, rules/retelling | For proofs alone: what any stretch of play may change, and why a later save takes nothing back. |
| paint/ | The canvas. Each animal is a heap of balls and rods, so there are no pictures to load. |
| home, plan, session, backdrop | The saved farm, the next outing, the present one, and the field between outings. |
| questions | Asks before anything is given up. What a yes then does is in rules/question.stet. |
| app, stage, hud, late_whistles, panels/ | The views. |

It uses Stet's look, icons, dialogs, tabs, tooltips, shortcuts and data table. It leaves out toasts,
since news of a lesson belongs on the field beside the dog, and a corner would take the player's eye
off her.
