// Asks before anything is given up for good.
import widgets/dialog
import ./home
import ./rules/question { Question }
import ./session

// Returns whether the player said yes, even if that came too late to change anything.
pub fn ask(question: Question, title: Str, detail: Str, accept: Str) -> Bool {
  // This is the farm on the screen. Pausing saves, which may bring in another tab's.
  asked = copy home.farm
  session.pause()

  is_destructive = question is :retire | :start_over
  is_yes =
    await dialog.confirm(title, detail: detail, accept: accept, is_destructive: is_destructive)
  if is_yes { home.say_yes(question, asked) }
  is_yes
}
