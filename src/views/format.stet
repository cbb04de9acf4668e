// Small pieces of wording and layout that the views share.
import unicode
import /src/recipes { Batch, Dish, Dollars, Resource }
import /src/workload { Workload }

pub const line_width = 80

pub fn money(amount: Dollars) -> Text {
  if amount < 0 { "-${(-amount).with_commas()}" } else { "${amount.with_commas()}" }
}

pub fn batch_name(batch: Batch) -> Text {
  if batch.portions == 1 { batch.dish.name } else { "{batch.dish.name} x{batch.portions}" }
}

// Whichever wording agrees with the dish's name.
pub fn agreeing(dish: Dish, singular: Str, plural: Str) -> Text {
  if dish.is_plural { plural } else { singular }
}

pub fn plural(resource: Resource) -> Text {
  if resource is :oven { "oven shelves" } else { "{resource.label}s" }
}

pub fn heading(title: Str) -> Text { "\n" + "== {title} ".pad_end(line_width - 8, '=') + "\n" }

// Joins words as in "a, b and c".
pub fn series(words: [Text]) -> Text {
  last = words.last() else return ""
  if words.size == 1 { last } else { "{words[..words.size - 1].join(", ")} and {last}" }
}

// Breaks the text at spaces, into whole lines that fit the screen.
pub fn indented(text: Str) -> Text { wrapped(" ", text) }

// The same, from the left edge.
pub fn paragraph(text: Str) -> Text {
  (first, rest) = text.cut(' ')
  wrapped(first, rest else "")
}

// The same, with `lead` and a space before the first word.
pub fn wrapped(lead: Str, text: Str) -> Text {
  var done = "", line: Text = lead
  for word in text.words() {
    if line.size + 1 + word.size > line_width {
      done += "{line}\n"
      line = "   "
    }

    line += " {word}"
  }

  "{done}{line}\n"
}

pub fn indented_table(rows: [List<Text>], alignments: [unicode.Align] = []) -> Text {
  unicode.format_table(rows, alignments).lines().map(line => "  {line.trim_end()}\n").join("")
}

// Draws a bar for each load.
pub fn load_chart(workload: Workload) -> Text {
  var rows = List<List<Text>>()
  for load in workload.loads {
    bar = "#".repeat(min(load.percent, 100) / 5).pad_end(20, '.')
    note = if load.resource == workload.bottleneck() { "<- the bottleneck" } else { "" }
    rows.push([load.resource.label, bar, "{load.percent}%", note])
  }

  indented_table(rows, [:left, :left, :right])
}

expect money(-1200) == "-$1,200"
expect series(["a", "b", "c"]) == "a, b and c" and series(["a"]) == "a"
expect indented("ab ".repeat(27)) == " {" ab".repeat(26)}\n    ab\n"
