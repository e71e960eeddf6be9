// What happens when a built-in policy's title is also the name of something in the current folder.
import file_details
import server/scenarios { CommandResult, main_host, run_command, write_file }
import ../built_in { BuiltIn }
import ../main { refused, two_zones, with_tool }

fn ambiguous(title: Str) -> CommandResult {
  refused("{title}: both a built-in policy and a file (use ./{title}, or rename the file)")
}

test "a file with a built-in policy's title is reached only by a path" with scenarios {
  with_tool(() => {
    write_file("steffen", "1 1 | 1 1\n2 2 | 2 2\n")
    expect run_command("race steffen -n 10 --seed 1") == ambiguous("steffen")
    expect run_command("race ./steffen -n 1").stdout.contains("\n8 passengers")
  })
}

test "a folder doesn't hide a title, and a path reaches a file that has one" with scenarios {
  expected = """
    League of 2 policies and a shuffled queue
    16 passengers in 4 rows
    Built-in policies fitted to ./outside-in
    10 flights, seed 1

    Place  entrant         groups  average  std dev  best  median  95% within  worst
        1  steffen             16     6.00     0.00     6       6           6      6
        2  shuffled queue       1     7.90     1.14     6       8          10     10
        3  ./outside-in         4    16.00     0.00    16      16          16     16

    Head to head    against         wins  ties  losses
    steffen         shuffled queue     9     1       0
    steffen         ./outside-in      10     0       0
    shuffled queue  ./outside-in      10     0       0

    Too close to call between steffen and shuffled queue.
    A perfect policy would board this cabin in 4 turns.

    """

  with_tool(() => {
    write_file("steffen/notes.txt", "not a map\n")
    write_file("outside-in", "1 1 | 1 1\n2 2 | 2 2\n3 3 | 3 3\n4 4 | 4 4\n")
    expect run_command("league steffen ./outside-in -n 10 --seed 1")
      == CommandResult { stdout: expected }
  })
}

test "a cabin is a file, even if it has a built-in policy's title" with scenarios {
  expected = """
    # outside-in: window seats, then middle seats, then aisle seats
    # Fitted to steffen
    # The front row is first. The lowest group boards first.
    1 2 3 2 | 1

    """

  with_tool(() => {
    write_file("steffen", "7 7 7 7 | 7\n")
    expect run_command("show outside-in --cabin steffen") == CommandResult { stdout: expected }
    expect run_command("show steffen --cabin outside-in") == refused("outside-in: no such file")
  })
}

// Each of these has two faults, and the file outside-in is one of them.
test "a title that's also a file is refused where a bad map would be" with scenarios {
  (arguments, expected) = each(
    ("league steffen outside-in missing.txt --rows 3", ambiguous("outside-in")),
    ("league steffen outside-in --rows 166667", ambiguous("outside-in")),
    ("league zones.txt short outside-in", ambiguous("outside-in")),
    ("race outside-in --rows 166667", ambiguous("outside-in")),
    ("race outside-in --rows 0", refused("--rows: has to be at least 1 (see --help)")),
    ("league outside-in", refused("a league takes 2 to 16 policies")),
    ("league outside-in outside-in", refused("outside-in: entered twice")),
    ("league - outside-in", refused("standard input: the seat map has no passengers")),
  )
  with_tool(() => {
    write_file("outside-in", "")
    write_file("short", "1 1 1 1\n")
    expect run_command(arguments) == expected
  })
}

test "a title is refused if there's no telling whether it's a file" with scenarios {
  with_tool(() => {
    main_host().edit_disk(disk => { disk.denied = ["steffen"] })
    expect run_command(each("race steffen -n 1", "league outside-in steffen -n 1"))
      == refused("steffen: access is denied (it could be a file as well as a built-in policy)")
  })
}

// What a name in the current folder can be.
table Occupant   | is_file: Bool {
  nothing        | false
  seat_map       | true
  empty_file     | true
  folder         | false
  link_to_file   | true
  link_to_device | true
  link_to_folder | false
  broken_link    | false
}

fn link(name: Str, target: Path) {
  main_host().edit_disk(disk => {
    with Fs, Disk, FileInfo, FileControl = edit disk {
      file_details.make_symlink(target, "./{name}") catch e { panic("couldn't link: {e}") }
    }
  })
}

fn Occupant.create(self, name: Str) {
  match self {
    :nothing => {}
    :seat_map => write_file(name, two_zones)
    :empty_file => write_file(name, "")
    :folder => write_file("{name}/notes.txt", "not a map\n")
    :link_to_file => link(name, "zones.txt")
    :link_to_device => link(name, "/dev/null")
    :link_to_folder => link(name, "/tmp")
    :broken_link => link(name, "absent")
  }
}

// Any three built-in policies can enter, so some files in the folder aren't named at all.
type Titles = List<BuiltIn> where 1 <= it.size <= 3

test "a title is refused if it's also a file, and otherwise the folder changes nothing" (
  occupants: [Occupant; 6],
  entered: Titles,
  map_at: u8?,
) with scenarios {
  titles = Set.of(entered.map(chosen => Text(chosen.title))).keys()
  var names = copy titles
  if map_at is some(at) { names.insert(at % (names.size + 1), "zones.txt") }
  command = "{if names.size == 1 { "race" } else { "league" }} {names.join(" ")} -n 2 --seed 1"

  with_tool(() => {
    (raced, shown) = (run_command(command), run_command("show {titles[0]}"))
    expect raced.exit_code == 0

    for at, occupant in occupants { occupant.create(BuiltIn.all[at].title) }

    expected = match entered.first_where(chosen => occupants[Int(chosen)].is_file) {
      some(chosen) => ambiguous(chosen.title)
      none => raced
    }

    expect run_command(command) == expected
    expect run_command("show {titles[0]}") == shown
  })
}
