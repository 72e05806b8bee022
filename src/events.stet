// What the key `n` stops for.
import ./choices { Choice }
import ./control { Control }
import ./probe { Command }

// Whether some row looks safe, but wouldn't a second later if no report came and nothing was sent.
pub spec fn is_last_safe_second(known: Control) -> Bool {
  known.a_second_later() returns _ and any command: Command {
    choices.Choice.new(known, command) returns _
      and choices.Choice.new(known, command).looks_safe()
      and choices.Choice.new(known.a_second_later(), command) returns _
      and not choices.Choice.new(known.a_second_later(), command).looks_safe()
  }
}

pub fn is_last_chance(known: Control) -> Bool {
  claim result == is_last_safe_second(known)

  later = known.a_second_later()
  for command in Command.all {
    if choices.Choice.new(later, command).warns()
        and not choices.Choice.new(known, command).warns() {
      return true
    }
  }

  false
}
