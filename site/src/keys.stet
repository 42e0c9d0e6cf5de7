// The keyboard shortcuts.
import router
import widgets/shortcuts { Command }
import ./review
import ./saved

// The offered places are numbered from 1, and 0 is "can't tell".
type Action = undo | redo | choose(Int)

pub const highest_number = 9

var listener = shortcuts.Listener()

fn commands() -> List<Command<Action>> {
  var all: List<Command<Action>> = [
    Command { id: :undo, label: "Undo", keys: "mod+z" },
    Command { id: :redo, label: "Redo", keys: "mod+shift+z" },
  ]
  if router.segments() == ["confirm"] and review.current is not none {
    for number in 0..=min(review.offered.size, highest_number) {
      all.push(Command { id: :choose(number), label: "Choose {number}", keys: "{number}" })
    }
  }

  all
}

pub fn press(key: KeyEvent) {
  wanted = @listener.press(key, commands()) else return
  match wanted {
    :undo => saved.undo_last()
    :redo => saved.redo_last()
    :choose(number) => {
      if number == 0 {
        review.choose(:cannot_tell)
      } else {
        review.choose_place(review.offered[number - 1].id)
      }

      // With the focus in the form, Enter confirms it.
      Window.focus("option-{number}")
    }
  }
}
