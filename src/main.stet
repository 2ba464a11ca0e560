// annals SEED [HEN...] [--out FILE]
import cli
import io
import ./chronicle

// Writes three centuries of a valley whose weather comes from eggs.
data Options {
  seed: Int,         // a whole number of up to 18 digits, which decides the history
  hens: List<Text>,  // names for the hens who lay drizzle, sunshine, gale, thunder, fog and snow
  out: cli.File?,    // save the chronicle here instead of printing it
}

Options is cli.Cli { seed as "SEED", hens as "HEN", out as "-o --out FILE" }

fn main() -> u8 {
  options = cli.read<Options>("annals") catch e { return cli.report(e) }
  text = chronicle.write(options.seed, options.hens) catch e {
    return io.report(2, "annals: {e.message}")
  }

  io.save_or_print(options.out?.path(), add => add(text)) catch e {
    return io.report(1, "annals: {e}")
  }

  0
}
