// The keys, which work only while the dog is out.
import widgets/shortcuts { Command }
import ./rules/whistle { Whistle }
import ./session

pub type Action = whistle(Whistle) | toggle_pause

pub live commands: List<Command<Action>> = [
  Command { id: :whistle(:left), label: "Whistle her left", keys: "left" },
  Command { id: :whistle(:right), label: "Whistle her right", keys: "right" },
  Command { id: :whistle(:lie_down), label: "Lie her down", keys: "down" },
  Command { id: :toggle_pause, label: "Pause or carry on", keys: "p" },
]

var listener = shortcuts.Listener()

pub fn press(event: KeyEvent) {
  if not session.is_under_way { return }
  action = @listener.press(event, @commands) else return
  match action {
    :whistle(whistle) => session.whistle(whistle)
    :toggle_pause if event.repeat => {}
    :toggle_pause => if session.is_paused { session.resume() } else { session.pause() }
  }
}
