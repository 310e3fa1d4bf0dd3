// Corrected sizes, and shops that are too small for an item.
import server/scenarios { run_command }
import /src/samples { Category, ConfigFile }
import ./harness { at_depot, set_config, usual }

fn furniture_shops(north: Int, south: Int, sofa: Int) -> ConfigFile {
  ConfigFile {
    shops: [("north", north), ("south", south)],
    categories: [Category { name: "sofas", size: sofa }, Category { name: "pianos", size: 55 }],
  }
}

const sofa_to_north = "scan s1 sofas\nseal 1\ndelivered 1\n"

test "a held sofa is called for and scanned at its corrected size" with scenarios {
  at_depot(() => {
    set_config(furniture_shops(north: 12, south: 10, sofa: 3))
    _ = run_command(usual, input: "{sofa_to_north}scan s2 sofas\npull s2\n")
    sofa = each(11, 30)
    set_config(furniture_shops(north: 12, south: 10, sofa: sofa))
    expect run_command(usual, input: "scan s2\nstatus\n").stdout == """
      S2 -> holding shelf
      north: {sofa} of 12 space taken
      south: 0 of 10 space taken
      cage 2 (south) is open, with 0 items
      side shelf: 0 items
      holding shelf: 1 item

      """
  })
}

test "scans alone can't overfill a shop after a size is raised" with scenarios {
  at_depot(() => {
    set_config(furniture_shops(north: 40, south: 0, sofa: 3))
    _ = run_command(usual, input: sofa_to_north)
    set_config(furniture_shops(north: 40, south: 0, sofa: 30))
    expect run_command(usual, input: "scan s2 sofas\n").stdout == "S2 -> holding shelf\n"
  })
}

test "a returned sofa is recycled if it's too big for the other shop, but a new piano is held"
    with scenarios {
  at_depot(() => {
    set_config(furniture_shops(north: 50, south: 10, sofa: 30))
    input = "scan p1 pianos\n{sofa_to_north}return s1\nwhere s1\nscan p1\n"
    expect run_command(usual, input: input).stdout == """
      P1 -> holding shelf
      S1 -> cage 1 (north)
      cage 1 (north) is sealed, with 1 item
      * cage 1 (north) is sealed, with 1 item
          S1  sofas
      cage 1 (north) is delivered, with 1 item
      S1 -> recycling
      S1 went to recycling; unsold at north
      P1 -> holding shelf

      """
  })
}

test "a closed shop is waited for, until it reopens too small" with scenarios {
  at_depot(() => {
    set_config(furniture_shops(north: 50, south: 0, sofa: 30))
    expect run_command(usual, input: "{sofa_to_north}return s1\nscan s1\n").stdout
      .ends_with("S1 -> holding shelf\nS1 -> holding shelf\n")
    set_config(furniture_shops(north: 50, south: 29, sofa: 30))
    expect run_command(usual, input: "where s1\nscan s1\n").stdout == """
      * fetch S1 from the holding shelf, and scan it
      S1 is on the holding shelf; unsold at north
      S1 -> recycling

      """
  })
}

test "a shop is too small by the size that the config now gives" with scenarios {
  at_depot(() => {
    set_config(furniture_shops(north: 12, south: 10, sofa: 3))
    _ = run_command(usual, input: "{sofa_to_north}scan s2 sofas\npull s2\n")
    set_config(furniture_shops(north: 12, south: 10, sofa: 11))
    expect run_command(usual, input: "scan s2\nreturn s1\n").stdout == """
      S2 -> holding shelf
      S1 -> recycling
      * fetch S2 from the holding shelf, and scan it

      """
  })
}
