// What is saved for the next start, and which edits to the config that start accepts.
import server/scenarios {
  CommandResult, move_clock, power_loss, run_command, set_disk_fault, start_command, wait,
}
import /src/samples { ConfigFile, usual_config }
import ./harness { at_depot, expect_answer, set_config, usual }

test "a restart remembers everything, and prints the lists that are waiting for a van"
    with scenarios {
  at_depot(() => {
    _ = run_command(usual, input: "scan a coats\nscan b books\nseal 1\nseal 2\ndelivered 2\nsold b")
    expect run_command(usual, input: "delivered 1\nwriteoff a\nscan c books").stdout == """
      * cage 1 (north) is sealed, with 1 item
          A  coats
      cage 1 (north) is delivered, with 1 item
      A was written off
      C -> cage 3 (south)

      """
  })
}

test "a sale counts for the config's recent_days, and a restart doesn't renew it" with scenarios {
  days = each(3, 28, 40)
  (age, shop) = each((days - 1, "south"), (days, "north"))
  at_depot(() => {
    set_config(ConfigFile { ..usual_config, recent_days: days })
    _ = run_command(usual, input: "scan a books\nscan b books\nseal 2\ndelivered 2\nsold b\npull a")
    move_clock(age * 24h)
    expect run_command(usual, input: "scan a").stdout.ends_with(" ({shop})\n")
  })
}

test "whatever fails, a return is saved whole, or else neither saved nor answered" with scenarios {
  at_depot(() => {
    _ = run_command(usual, input: "scan a books\nscan b coats\nscan c coats\nseal 1\ndelivered 1")
    told = simulate(() => run_command(usual, input: "return a\n")).stdout
    found = run_command(usual, input: "where a").stdout
    if told == "" and found == "A is on sale at north\n" { return }
    expect found == """
      * cage 2 (south) is sealed, with 2 items
          A  books
          B  coats
      A is in cage 2 (south), which is sealed; unsold at north

      """
  })
}

const fetch_r = "* fetch R from the side shelf, and scan it\n"

fn unknown(tag: Str) -> Text { "! not done: {tag} has never been scanned with a category\n" }

test "whatever fails, no answer is forgotten, even one that the next run gave" with scenarios {
  lines = ["scan a books", "scan r rings", "value r 9"]
  answers = [
    "A -> cage 1 (north)\n",
    "R -> side shelf\n",
    "R is on the side shelf, valued at 9.00\n{fetch_r}",
  ]

  // What `where` says after each number of those lines.
  in_cage = "A is in cage 1 (north), which is open\n"
  states = [
    "{unknown("A")}{unknown("R")}",
    "{in_cage}{unknown("R")}",
    "{in_cage}R is on the side shelf, waiting to be valued\n",
    "{fetch_r}{in_cage}R is on the side shelf, valued at 9.00\n",
  ]

  at_depot(() => {
    told = simulate(() => {
      sorter = start_command(usual)
      for line in lines {
        wait(100ms)
        sorter.type_text("{line}\n")
      }

      sorter.close_input()
      _ = sorter.wait_for_exit(2m)
      sorter.stdout()
    })

    answered = [0, 1, 2, 3].first_where(count => told == answers[..count].join(""))
      else panic("it said {told}")
    found = run_command(usual, input: "where a\nwhere r\n").stdout
    expect states[answered..].has(found)
    power_loss()
    expect run_command(usual, input: "where a\nwhere r\n").stdout == found
  })
}

test "a scan that can't be saved gets no destination" with scenarios {
  at_depot(() => {
    sorter = start_command(usual)
    expect_answer(sorter, "scan a books", "A -> cage 1 (north)")
    set_disk_fault(:error)
    sorter.type_text("scan b books\n")
    expect sorter.wait_for_exit(1m) == 1 and sorter.stdout() == "A -> cage 1 (north)\n"
  })
}

test "a second worker can't use the same journal" with scenarios {
  at_depot(() => {
    sorter = start_command(usual)
    expect_answer(sorter, "scan a books", "A -> cage 1 (north)")
    expect run_command(usual, input: "scan b coats").exit_code == 1
    expect_answer(sorter, "scan b books", "B -> cage 2 (south)")
  })
}

const north_renamed = ConfigFile {
  ..usual_config,
  shops: [("northern", 10), ("south", 10), ("west", 4)],
}

test "a shop can't leave the config while its goods are on their way or on sale" with scenarios {
  journey = each("seal 1", "seal 1\nloaded 1", "seal 1\ndelivered 1")
  at_depot(() => {
    _ = run_command(usual, input: "scan a books\n{journey}")
    set_config(north_renamed)
    expect run_command(usual).exit_code == 2
  })
}

test "a shop that has goods can be closed, but not renamed" with scenarios {
  at_depot(() => {
    _ = run_command(usual, input: "scan a books")
    set_config(north_renamed)
    expect run_command(usual) == CommandResult {
      exit_code: 2,
      stderr: "sorter: north still has goods, so the config has to list it\n",
    }

    set_config(ConfigFile { ..usual_config, shops: [("north", 0), ("south", 0), ("west", 4)] })
    expect run_command(usual, input: "scan b coats\nscan c coats").stdout
      == "B -> cage 2 (west)\nC -> holding shelf\n"
  })
}
