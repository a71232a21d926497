// What the server knows, arranged for looking things up.
import ./records { Label, Plot, Records }
import ./spelling

pub type Directory {
  pub readonly cemetery: Label,
  plots: Map<Text, Plot>,  // by plot key
}

pub fn Directory.new(all: Records) -> Directory {
  Directory {
    cemetery: all.cemetery,
    plots: Map.of(all.plots, plot => (spelling.plot_key(plot.number), plot)),
  }
}

pub fn Directory.plot(self, number: Str) -> read Plot? { @plots.get(spelling.plot_key(number)) }
