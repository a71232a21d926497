fn with_plots(plots: Str) -> Records { parse(`{"cemetery": "Elm Hill", "plots": [` + plots + "]}") }

expect with_plots(`{"number": "A-1"}, {"number": "A-11", "location": "By the gate"}`).plots.size
  == 2

expect with_plots("").plots.is_empty()

expect with_plots(`{"number": "A-1"}, {"number": "a 1"}`) fails Mistake.repeated_plot(1)
expect with_plots(`{"number": "Smith"}`) fails Mistake.plot_without_digit(0)
expect with_plots(`{"number": "A-1", "locaton": "By the gate"}`) fails json.Error { .. }

test "text that could forge a line of a reply is refused" {
  location = each("", "  ", "a\r\nPlot: B-2", "\u{1b}[2J", "\u{202e}", "x".repeat(201))
  plot = json.object().put("number", "A-1").put("location", location).finish()
  expect with_plots(plot) fails json.Error { path: "plots[0].location", .. }
}
