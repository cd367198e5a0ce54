// What "How to play" says.
import test_tabs { role }
import ../rules/farm { Farm }
import ./browsing { open_farm }

with test_tabs

test "the help says when a false start is offered" {
  tab = open_farm(Farm(7))
  tab.click("How to play")
  for words in [
    "while less than 15 seconds have run on a practice's clock",
    "It goes sooner if the practice ends or a ewe turns on her",
    "The trial and the Open have none.",
  ] {
    expect tab.has_text(role(:dialog), words)
  }
}

test "the help explains the kennel, winter, the Open and the judge's advice" {
  tab = open_farm(Farm(7))
  tab.click("How to play")
  for words in [
    "stays in work for the two years after her own",
    "loses 20 of her balance, steadiness and range, though winter takes none below 10",
    "goes back for the other by herself",
    "nerve for Authority",
    "her balance only if it's under 70",
    "never on a skill that stands at 100 when the fetch ends",
  ] {
    expect tab.has_text(role(:dialog), words)
  }
}
