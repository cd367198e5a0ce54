# A Pup Among Sheep

A game in a web page. You bring on a young sheepdog by choosing the sheep that she practices with,
and both she and the flock remember who backed down.

Pick a pup from a litter of three. Each month from April to September, choose a field and two to
four ewes, and guide her with three whistles: **←** left, **→** right and **↓** lie down, or the
buttons on the field. **P** pauses. In October she has to fetch all eight ewes from twice as far as
your whistle carries. Then you can raise one of her pups. A year takes about ten minutes, and the
farm is saved in the browser as you go.

    stet run --watch    # serves it at http://127.0.0.1:8080
    stet test           # needs Node 22.15 or later, and Chromium
    stet prove
    stet release        # writes the site to site/dist

It's written in Stet, whose pages are experimental. It has only been tried in Chromium.

## Its rules

These are proved, for the code in site/src/rules.

- **A fetch is complete only when every sheep is inside the pen,** and it's complete on the first
  tick that they are. It has as many sheep as were picked, and the trial gives points only for a
  complete fetch.
- **Out of earshot, a whistle changes nothing at all,** and the dog is under no order there, not even
  one that she heard on her way out. In earshot, a whistle always becomes her order.
- **Each ewe has her own record with each dog.** Settling a standoff changes no other record, no
  outing touches a record with another dog, and no two dogs are known by the same number.
- **When a ewe gives way, the dog's nerve rises,** unless it's already 100, and a more defiant ewe
  never teaches less.
- **When the dog backs down, that ewe's defiance of her rises,** unless it's already 100. The dog
  gains no nerve, and becomes wary of that ewe.
- **The farm keeps what an outing taught** the dog and the flock.
- **A pup inherits each instinct** to within 35 points of her parents' average, and none of their
  training. No outing changes an instinct.

These are only tested.

- How the animals move, how far earshot reaches, and that nobody gets through a wall.
- That the moves she chooses for herself follow her instincts and her training. The code that
  chooses them, in mind.stet, is never given a whistle.
- Who wins a standoff, and that every standoff which starts ends up in the record.
- What whistles teach, the judge's marks and placings, and that last year's dog is the next mother.
- That a season is fair. Any of the first pups can be brought on to win, and a simulated handler
  scores far better for picking ewes that stretch her and for whistling well.
- The page: its figures, its controls, a few points of its picture, reloading in the middle of an
  outing, two tabs at once and a phone's screen.

Nothing checks how it sounds, the little map in the corner, or that it pauses when its window loses the focus.

## Where the brief was silent

- Left and right are the dog's own, so left is clockwise. The pen is at the top, so they match the
  screen whenever she's behind the sheep, and an L and an R beside her show the way.
- Left or right calls her off a standoff, after its first second. That counts as backing down if she
  has less than half her courage. If a fetch runs out of time, or is stopped while she's out of
  earshot, the standoff runs its course.
- A ewe stops challenging for the day once she has given way, or has won twice. One whom the dog has
  far outgrown doesn't challenge at all.
- An outing is saved as its plan and its whistles, and is played again from those after a reload. So
  a standoff can't be taken back, and a change to the rules can alter an outing that's half done.

## The code

| In site/src | |
|-|-|
| rules/ | The whole game, with no vars or views. Start at run.stet, and then scene.stet and farm.stet. |
| paint/ | The canvas. Each animal is a heap of balls and rods, so there are no pictures to load. |
| home, plan, session, backdrop | The saved farm, the next outing, the present one, and the field between outings. |
| app, stage, hud, panels/ | The views. |

It uses Stet's look, icons, dialogs, tabs, tooltips, shortcuts and data table. It leaves out toasts,
since news of a lesson belongs on the field beside the dog, and a corner would take the player's eye
off her.
