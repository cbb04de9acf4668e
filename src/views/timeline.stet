// Draws what happened at a table, with a row for each batch and a column for each minute.
import /src/clock { time }
import /src/recipes { Batch }
import /src/schedule { Minute }
import /src/service { Table }
import /src/ticket { Timing }
import ./cookbook { strip }
import ./format { batch_name }

pub const legend = """
  . waiting   # hands-on   ~ unattended   = on the pass   | served   x wasted

  """

const label_width = 14

fn row(label: Str, marks: Str) -> Text { "  {label}".pad_end(label_width) + "{marks}\n" }

// Covers the minutes from `from` up to `to`.
fn marks(batch: Batch, timing: Timing, from: Minute, to: Minute) -> Text {
  whole = ".".repeat(timing.start - from) + strip(batch)
  whole.pad_end(to - from, '=').first_bytes(to - from)
}

fn ruler(from: Minute, to: Minute) -> Text {
  var text = ""
  for minute in from..=to by 10 { text += time(minute).pad_end(10) }
  text.trim_end()
}

pub fn timeline(table: Table) -> Text {
  arrived = table.party.arrives
  :served(end) | :left(end) = table.ticket.outcome else panic("only a finished table is drawn")
  var rows = ""
  for loss in table.ticket.losses {
    rows += row(batch_name(loss.batch), marks(loss.batch, loss.timing, arrived, loss.at) + "x")
  }

  for item in table.ticket.items {
    if item.timing is some(timing) {
      rows += row(batch_name(item.batch), marks(item.batch, timing, arrived, end) + "|")
    } else {
      rows += row(batch_name(item.batch), ".".repeat(end - arrived))
    }
  }

  if rows.is_empty() { "" } else { row("", ruler(arrived, end)) + rows }
}
