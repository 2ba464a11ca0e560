// annals SEED [HEN...] [--child NAME] [--life NAME]... [--out FILE]
import cli
import io
import system
import ./biography { UnknownBirds }
import ./chronicle
import ./names/given { Refusal }
import ./telling/story { Story }

// Writes three centuries of a valley whose weather comes from eggs.
data Options {
  seed: Int,          // a whole number of up to 18 digits, which decides the history
  hens: List<Text>,   // names for the hens who lay drizzle, sunshine, gale, thunder, fog and snow
  child: Text?,       // a name for the child who gets the last snow
  lives: List<Text>,  // tell this bird's life instead of the chronicle
  out: cli.File?,     // save the text here instead of printing it
}

Options is cli.Cli {
  seed as "SEED",
  hens as "HEN",
  child as "--child NAME",
  lives as "--life NAME",
  out as "-o --out FILE"
}

fn main() -> u8 {
  options = cli.read<Options>("annals") catch e { return cli.report(e) }
  text = write(options) catch e {
    match e {
      Refusal(refusal) => Log.line("annals: {refusal.message()}")
      UnknownBirds(unknown) => for name in unknown.names {
        Log.line(system.unquoted_line("annals: no bird is called \"{name}\""))
      }
    }

    return 2
  }

  io.save_or_print(options.out?.path(), add => add(text)) catch e {
    return io.report(1, "annals: {e}")
  }

  0
}

fn write(options: Options) -> Text {
  story = Story.new(options.seed, options.hens, options.child)
  if options.lives.is_empty() {
    chronicle.write(story)
  } else {
    biography.write(story, options.lives)
  }
}
