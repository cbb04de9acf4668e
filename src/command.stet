// Turns a line that the player typed into a command.
import printf
import ./recipes { Dish }

pub type Command = help | quit | recipes | recipe(Dish)

// Why a line isn't a command, in words for the player.
pub data Unreadable { message: Text }

fn unknown(what: Str, word: Str) -> Unreadable {
  Unreadable { message: "There's no {what} called '{printf.replace_control_chars(word)}'." }
}

fn parse_dish(word: Str) -> Dish { Dish.from_name(word) else fail unknown("dish", word) }

pub fn parse(line: Str) -> Command {
  lower = line.lower_ascii()
  match lower.words().list() {
    ["help" | "?"] => :help
    ["quit"] => :quit
    ["recipes"] => :recipes
    ["recipe", dish] => :recipe(parse_dish(dish))
    else => fail Unreadable { message: "I didn't follow that. Type 'help' for the commands." }
  }
}

expect parse("  Recipe  STEAK ") == :recipe(:steak)
expect parse("recipe toast") fails Unreadable { message: "There's no dish called 'toast'." }
expect parse("recipe") fails Unreadable { .. }
