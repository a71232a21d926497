// How the server refuses to start. src/scenes/ has the tests of one that's running.
import server/scenarios { run_command }
import ./scenes/files { add_places, buried, one_plot_with, sample }
import ./scenes/server { ask, with_sample }

test "the server doesn't start on a missing or damaged file" with scenarios {
  scenarios.run(main, autostart: false, files: [("cut.json", sample[..sample.size - 9])], () => {
    for file in ["missing.json", "cut.json"] {
      ended = run_command("--listen 127.0.0.1:8090 --records {file}")
      expect ended.exit_code == 2 and ended.stdout == ""
      expect ended.stderr.contains(file)
    }
  })
}

test "a mistake in the last entry refuses the whole file, and the log names nobody" with scenarios {
  mistake = each(`"deeds": ["A-2"]`, `"born": "Priya"`, `"dead": "Priya"`, `"phone": "Priya"`)
  file = one_plot_with([buried("Ann Lee", 1900), `{"name": "Priya Raman", ` + mistake + "}"])
  scenarios.run(main, autostart: false, files: [("records.json", file)], () => {
    ended = run_command("--listen 127.0.0.1:8090 --records records.json")
    expect ended.exit_code == 2 and ended.stdout == ""
    expect ended.stderr.contains("people[1]") and not ended.stderr.contains("Priya")
  })
}

test "a mistake in a plot's places refuses the file, and gives the plot's position" with scenarios {
  places = each("0", "-1", "1.5", "100001", `"2"`, "3.0", "1e2")
  file = add_places(sample, "A-13", 777).replace("777", places)
  scenarios.run(main, autostart: false, files: [("records.json", file)], () => {
    ended = run_command("--listen 127.0.0.1:8090 --records records.json")
    expect ended.exit_code == 2 and ended.stdout == "" and ended.stderr.contains("plots[1].places")
  })
}

test "the server doesn't start without --records" with scenarios {
  scenarios.run(main, autostart: false, () => {
    expect run_command("--listen 127.0.0.1:8090").exit_code == 2
  })
}

test "a second server on a port doesn't start, and the first goes on answering" with scenarios {
  with_sample(() => {
    before = ask("A-12")
    ended = run_command("--listen 127.0.0.1:8090 --records records.json")
    expect ended.exit_code == 1 and ended.stdout == ""
    expect ask("A-12") == before and before.contains("Interment:   John Smith")
  })
}
