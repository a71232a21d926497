// The file that the cemetery supplies, and the checks that it has to pass.
import json { Json }
import ./spelling

const max_text_size = 200

// Text from the file goes into replies, where it mustn't start a line or control a terminal.
pub type Label = Text
  where is_label(it), "must be 1 to 200 bytes, not blank, and without control characters"

fn is_label(text: Str) -> Bool {
  text.size <= max_text_size
    and not text.is_blank()
    and not text.chars.any(char => char.is_unsafe_to_print())
}

pub data Plot is Json { number: Label, location: Label? }
pub data Records is Json { cemetery: Label, plots: List<Plot> }

// A position counts from 0, as it does in the path of a JSON error.
pub type Mistake = plot_without_digit(plot: Int) | repeated_plot(plot: Int)

pub Mistake is Shown {
  fn text(self) -> LogLine {
    match self {
      :plot_without_digit(at) => "plots[{at}] needs a digit in its number"
      :repeated_plot(at) => "plots[{at}] has the number of an earlier plot"
    }
  }
}

// Unknown fields are refused, so that a misspelled one isn't silently lost.
pub fn parse(file: [u8]) -> Records {
  all = json.decode_strict<Records>(file)
  check_plots(all.plots)
  all
}

fn check_plots(plots: [Plot]) {
  var keys = Set<Text>()
  for at, plot in plots {
    key = spelling.plot_key(plot.number)

    // Without a digit, a plot's number could be taken for a name.
    if not key.bytes.any(byte => byte.is_digit()) { fail Mistake.plot_without_digit(at) }
    if not keys.add(key) { fail Mistake.repeated_plot(at) }
  }
}
