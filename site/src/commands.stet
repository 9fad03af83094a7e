// The keyboard's shortcuts, and the buttons in the top bar.
import widgets/dialog
import widgets/shortcuts { Command }
import ./desk
import ./screens

pub type Action =
  | next
  | previous
  | next_open
  | use_written
  | use_programmed
  | settle
  | undo
  | redo
  | help

const on_a_step: List<Command<Action>> = [
  Command { id: Action.next, label: "Next step", keys: "j" },
  Command { id: Action.previous, label: "Previous step", keys: "k" },
  Command { id: Action.next_open, label: "Next open step", keys: "n" },
  Command { id: Action.use_written, label: "Use the written valves", keys: "w" },
  Command { id: Action.use_programmed, label: "Use the programmed valves", keys: "p" },
  Command { id: Action.settle, label: "Settle the step", keys: "s" },
]

const anywhere: List<Command<Action>> = [
  Command { id: Action.undo, label: "Undo", keys: "mod+z" },
  Command { id: Action.redo, label: "Redo", keys: "mod+shift+z" },
  Command { id: Action.help, label: "How it works", keys: "?" },
]

pub live available = if screens.current is :compare { on_a_step + anywhere } else { anywhere }

pub var shows_help = false

pub fn close_help() { @shows_help = false }

pub fn run(chosen: Action) {
  match chosen {
    :next => desk.select(Size(min(desk.row + 1, desk.review.rulings.size - 1)))
    :previous => desk.select(Size(max(Int(desk.row) - 1, 0)))
    :next_open => desk.select_next_open()
    :use_written => desk.follow(:written)
    :use_programmed => desk.follow(:programmed)
    :settle => desk.settle()
    :undo => desk.go(:back)
    :redo => desk.go(:forward)
    :help => @shows_help = true
  }
}

pub action start_over() {
  skip if running

  detail = "This clears every decision, reason, added step and pair made by hand. The tables and the diagram stay."
  if await dialog.confirm(
    "Start the review over?",
    detail: detail,
    accept: "Clear decisions",
    is_destructive: true,
  ) {
    desk.start_over()
  }
}
