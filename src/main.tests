// These tests run the real main on a simulated machine. They come in four groups, each with its own
// helpers first: the command line, the files, the clear color and the folder.
import server/scenarios { check_concurrent, main_host, read_file, read_file_bytes, run_command }

fn with_tool(scene: fn()) {
  scenarios.run(main, autostart: false, files: [("taken", "")], scene)
}

// ---- The command line ----

test "it needs a whole number and a folder" with scenarios {
  with_tool(() => {
    expect run_command(each("", "7", "beet out", "1.5 out")).exit_code == 2
  })
}

test "a wrong use of --clear is named, and nothing is printed or saved" with scenarios {
  with_tool(() => {
    options = each(
      "--clear 00ff00",
      "--clear ff00ff",
      "--cutout --clear 0f0",
      "--solo --clear #00ff00",
      "--cutout --clear +0ff00",
      "--cutout --clear -00000",
      "--cutout --clear=",
      "--cutout --clear",
      "--clear --cutout",
      "--cutout --clear 0f0 --clear 00ff00",
    )
    ran = run_command("9 pair {options}")
    expect ran.exit_code == 2 and ran.stdout == "" and ran.stderr.contains("--clear")
    expect read_file_bytes("pair/sheet.ppm") is none
  })
}

test "the help explains --clear" with scenarios {
  with_tool(() => {
    expect run_command("--help").stdout.contains("--clear RRGGBB  fill every cutout")
  })
}

// ---- The files ----

test "it saves the pictures, and introduces both companions" with scenarios {
  set_time_limit(120s)
  with_tool(() => {
    ran = run_command("7 new/pair")
    expect ran.exit_code == 0 and ran.stdout.lines().size == 2
    expect read_file_bytes("new/pair/sheet.ppm") is some(file)
      and file.starts_with("P6\n3072 1728\n")
    expect read_file_bytes("new/pair/packet.ppm") is some(front)
      and front.starts_with("P6\n900 1308\n")
    expect read_file("new/pair/sheet.json")
      == sheet.json_of(story_atlas.describe(vegetable.grow_pair(7)))
  })
}

test "the files are the pictures of the seed that was asked for" with scenarios {
  set_time_limit(120s)
  with_tool(() => {
    expect run_command("-3 pair").exit_code == 0
    pair = vegetable.grow_pair(-3)
    expect read_file_bytes("pair/sheet.ppm")
      == ppm.encode(story_grid.draw(pair, backdrop.plant(-3)))
    expect read_file_bytes("pair/packet.ppm") == ppm.encode(packet.draw(-3, pair))
  })
}

test "with --solo, each companion's own sheet and JSON are saved too" with scenarios {
  set_time_limit(120s)
  with_tool(() => {
    expect run_command("9 pair --solo").exit_code == 0
    pair = vegetable.grow_pair(9)
    for (name, build) in [("stout", Build.stout), ("slight", Build.slight)] {
      expect read_file_bytes("pair/{name}.ppm") == ppm.encode(solo_grid.draw(pair, build))
      expect read_file("pair/{name}.json") == sheet.json_of(solo_atlas.describe(pair, build))
    }
  })
}

// ---- The clear color ----

// Returns each change of color between two PPM files of one size, as in "ff00ff to 00ff00".
fn color_changes(before: [u8], after: [u8]) -> List<Text> {
  header_size = (before.find_bytes("\n255\n") else panic("a PPM file has a header")) + 5
  expect before.size == after.size and before[..header_size] == after[..header_size]
  var changes = Set<(Int, Int)>()
  for at in header_size..before.size by 3 {
    (was, now) = (rgb_at(before, at), rgb_at(after, at))
    if was != now { changes.add((was, now)) }
  }

  changes.map(((was, now)) => "{was.hex(6)} to {now.hex(6)}").sorted()
}

fn rgb_at(file: [u8], at: Int) -> Int {
  Int(file[at]) * 0x10000 + Int(file[at + 1]) * 0x100 + Int(file[at + 2])
}

test "only a cutout has magenta in its corner" with scenarios {
  set_time_limit(120s)
  with_tool(() => {
    is_cutout = each(false, true)
    expect run_command(if is_cutout { "7 pair --cutout" } else { "7 pair" }).exit_code == 0
    magenta: List<u8> = [255, 0, 255]
    expect read_file_bytes("pair/sheet.ppm") is some(file) and file.ends_with(magenta) == is_cutout
  })
}

test "if --clear is given twice, the last one counts" with scenarios {
  with_tool(() => {
    ran = run_command("9 pair --cutout --clear 111111 --clear 00ff00")
    expect ran.exit_code == 0 and ran.stdout.ends_with("deep.\nClear color: #00ff00.\n")
    green: List<u8> = [0, 255, 0]
    expect read_file_bytes("pair/sheet.ppm") is some(file) and file.ends_with(green)
  })
}

test "with white as the clear color, every cutout's own whites step aside" with scenarios {
  set_time_limit(120s)
  with_tool(() => {
    expect run_command("9 usual --cutout --solo").exit_code == 0
    expect run_command("9 white --cutout --solo --clear ffffff").exit_code == 0
    for name in ["sheet", "stout", "slight"] {
      usual = read_file_bytes("usual/{name}.ppm") else panic("it wasn't saved")
      white = read_file_bytes("white/{name}.ppm") else panic("it wasn't saved")
      expect color_changes(usual, white) == ["ff00ff to ffffff", "ffffff to fffffe"]
    }
  })
}

// ---- The folder ----

// Saves as main does, but each file holds just the seed, since a race takes dozens of runs to try.
fn save_stand_ins() -> u8 {
  options = cli.read<Options>("seedlings") catch e { return cli.report(e) }
  seed = "{options.seed}"
  solos = Build.all.filter(_ => options.solo).map(build => (build, sheet.stand_in(seed)))
  files = Files { story: sheet.stand_in(seed), packet: copy seed.bytes, solos }
  save(options.folder.setting(), files) catch e { return io.report(1, "seedlings: {e}") }
  0
}

const saved_with_solo: [Str; 7] = [
  "packet.ppm", "sheet.json", "sheet.ppm", "slight.json", "slight.ppm", "stout.json", "stout.ppm",
]

// What may stand between two slashes. The names with dots in them are ordinary ones.
table PathPart | spelling: Str {
  dot          | "."
  empty        | ""
  up           | ".."
  old          | "old"
  new          | "new"
  dot_at_end   | "v1."
  dot_at_start | ".art"
  three_dots   | "..."
}

// Returns the names from the root down to the folder that these parts lead to from /here, or none
// if they go up from a missing folder. Only /here and /here/old exist.
fn follow(parts: [PathPart]) -> List<Text>? {
  var names: List<Text> = ["here"]
  for part in parts {
    match part {
      :dot | :empty => {}
      :up => {
        if not ["", "here", "here/old"].has(names.join("/")) { return none }
        _ = names.pop()
      }
      else => names.push(part.spelling)
    }
  }

  names
}

// Returns the absolute path of every file on the machine that holds this text.
fn files_holding(text: Str) -> List<Text> {
  main_host()
    .edit_disk(disk => disk.files.filter_map((path, contents) => {
      if contents != text.bytes { return none }
      if path.starts_with("/") { "{path}" } else { "/here/{path}" }
    }))
    .sorted()
}

test "it says so if it can't save" with scenarios {
  with_tool(() => {
    ran = run_command("7 taken")
    expect ran.exit_code == 1 and ran.stdout == "" and ran.stderr.contains("taken")
  })
}

test "however a path is spelled, the files are saved in its folder and nowhere else" (
  parts: List<PathPart>,
  is_absolute: Bool,
) with scenarios {
  scenarios.run(save_stand_ins, autostart: false, files: [("old/keep", "x")], () => {
    spelled = parts.map(part => part.spelling).join("/")
    can_stand_alone = parts.first() is some(first) and first != :empty
    path = if can_stand_alone and not is_absolute { spelled } else { "/here/{spelled}" }
    ran = run_command("9 {path}{each("", "/.", "/./.")} --solo")
    if follow(parts) is some(names) {
      folder = names.map(name => "/{name}").join("")
      expect ran.exit_code == 0
      expect files_holding("9") == saved_with_solo.map(file => "{folder}/{file}")
    } else {
      expect ran.exit_code == 1 and files_holding("9").is_empty()
    }
  })
}

test "two runs into one folder leave the files of one seed, and not some of each" with scenarios {
  scenarios.run(save_stand_ins, autostart: false, () => check_concurrent("9 pair", "10 pair"))
}

test "two runs with --solo into one folder leave all seven files of one seed" with scenarios {
  scenarios.run(save_stand_ins, autostart: false, () => {
    check_concurrent("9 pair --solo", "10 pair --solo")
  })
}

test "runs take turns however they spell the folder" with scenarios {
  scenarios.run(save_stand_ins, autostart: false, () => {
    path = each("pair/.", "./pair//./.", "/here/pair/")
    check_concurrent("9 {path}", "10 pair")

    // A run that always failed would pass that check too.
    expect run_command("11 {path}").exit_code == 0 and read_file("pair/sheet.json") == "11"
  })
}
