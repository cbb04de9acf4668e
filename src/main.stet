// Reads the player's lines, and prints the game's answers. Only this module uses ports.
import cli
import io
import ./game { Game }

// Everything Lands Together: run a kitchen where a table's dishes must all arrive at once.
data Options {
  seed: Int?,  // the same seed brings the same guests
}

Options is cli.Cli

fn play(edit game: Game) {
  io.write_stdout(game.welcome())
  var input = io.stdin()
  while not game.is_over {
    line = input.read_line() else return
    io.write_stdout(game.answer(line.utf8_lossy()))
  }
}

fn main() -> u8 {
  options = cli.read<Options>("lands") catch e { return cli.report(e) }
  var game = Game.new(options.seed else Random.below(1_000_000))
  play(edit game) catch e { return io.report(1, "lands: {e}") }
  0
}
