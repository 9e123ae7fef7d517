// Which commands are refused, and the reasons that they give.
import server/scenarios { run_command }
import /src/main { check_refusal, refusal_of, with_tool }
import ./commands {
  Small, candidates_in_line, four_cells, layout, layout_with, six_cells, three_masts, two_masts,
}

const not_a_position = "must be X,Y in metres, each from -1e9 to 1e9, such as 1200,850"
const not_a_length = "must be from 0.001 to 1e9 metres"
const not_an_angle = "must be from 0 to 90 degrees"
const not_a_grid = "must be COLUMNSxROWS, each from 1 to 1000000, such as 200x150"

test "a value that's malformed or out of its range is refused" with scenarios {
  (mistake, reason) = each(
    ("-t 5", "--tower {not_a_position}"),
    ("-t nan,5", "--tower {not_a_position}"),
    ("-t 5,2e9", "--tower {not_a_position}"),
    ("-t -1.1e9,5", "--tower {not_a_position}"),
    ("--range 0", "--range: {not_a_length}"),
    ("--hill-size 0.0009", "--hill-size: {not_a_length}"),
    ("--cell-size 1.1e9", "--cell-size: {not_a_length}"),
    ("--target 0.0009", "--target: {not_a_length}"),
    ("--target 1.1e9", "--target: {not_a_length}"),
    ("--bearing-error -1", "--bearing-error: {not_an_angle}"),
    ("--max-bias 90.1", "--max-bias: {not_an_angle}"),
    ("--min-angle 90.1", "--min-angle: {not_an_angle}"),
    ("--min-angle 29.95", "--min-angle has to be a number with at most 1 decimal places"),
    ("--grid 0x7", "--grid {not_a_grid}"),
    ("--grid 10", "--grid {not_a_grid}"),
    ("--grid 1x1000001", "--grid {not_a_grid}"),
    ("--zoom 1001", "--zoom must be 1 to 1000"),
    ("--zoom 0", "--zoom must be 1 to 1000"),
  )

  with_tool(() => check_refusal(layout_with(mistake), reason))
}

test "a range for each tower is refused" with scenarios {
  with_tool(() => {
    masts = "-t 1500,1200 --range 800 -t 3300,1300 --range 800 -t 2400,2400 --range 2400"
    check_refusal("{masts} --bearing-error 2 --grid 200x150 --seed 7", "--range was given twice")
  })
}

test "a second seed, file or bearing error is refused, and no map is saved" with scenarios {
  error_for_each = "-t 0,0 --bearing-error 5 -t 1100,0 --bearing-error 1"
  (command, name) = each(
    ("{two_masts} {four_cells} --seed 7 --seed 8 -o map.ppm", "--seed"),
    ("{two_masts} {four_cells} --seed 7 --seed=7 -o map.ppm", "--seed"),
    ("{two_masts} {four_cells} -o first.ppm --out second.ppm", "--out"),
    ("{error_for_each} --range 2400 --grid 2x2 -o map.ppm", "--bearing-error"),
  )

  with_tool(() => { expect refusal_of(command) == "{name} was given twice" })
}

test "a repeat is refused before --help, and isn't read after it" with scenarios {
  with_tool(() => {
    expect refusal_of("--seed 7 --seed 8 --help") == "--seed was given twice"
    expect refusal_of("--show-area --show-area --help") == "--show-area was given twice"
    helped = run_command("--help -h {layout} --seed 7 --seed 8 -o old.ppm")
    expect helped.exit_code == 0 and helped.stdout.starts_with("usage: fixmap")
    for help in ["-h", "--help"] {
      expect run_command("--show-area {help} --show-area") == helped
    }

    expect scenarios.read_file("old.ppm") == "an earlier map"
  })
}

// `long` is an option's name in --help, and `first` and `second` are valid values for it. A flag
// has none.
table Option    | long: Str         | first: Str        | second: Str | short: Str = "" {
  tower         | "--tower"         | "0,0"             | "40,0"      | "-t"
  range         | "--range"         | "500"             | "20"
  bearing_error | "--bearing-error" | "2"               | "5"
  grid          | "--grid"          | "2x2"             | "3x1"
  cell_size     | "--cell-size"     | "25"              | "10"
  min_angle     | "--min-angle"     | "30"              | "60"
  max_bias      | "--max-bias"      | "3"               | "0"
  hill_size     | "--hill-size"     | "1000"            | "50"
  seed          | "--seed"          | "0"               | "8"
  band_width    | "--band-width"    | "25"              | "1"
  zoom          | "--zoom"          | "4"               | "1"
  target        | "--target"        | "75"              | "5"
  area          | "--area"          | "'0,0 99,0 0,99'" | "'0,0 50,0 0,50'"
  show_area     | "--show-area"     | ""                | ""
  candidate     | "--candidate"     | "0,40"            | "40,40"
  choose        | "--choose"        | "1"               | "2"
  out           | "--out"           | "old.ppm"         | "new.ppm"   | "-o"
}

test "the table of options to repeat has all those in --help" with scenarios {
  with_tool(() => {
    names = run_command("--help").stdout.words().filter(word => word.starts_with("--"))
    expect names == Option.all.map(option => option.long) + ["--help"]
  })
}

data Mention { option: Option, is_short: Bool, is_joined: Bool, has_second_value: Bool }
type Mentions = List<Mention> where it.size <= 8

fn Mention.words(self) -> Text {
  if @option.first == "" { return @option.long }
  (name, joint) = if @is_short and @option.short != "" {
    (@option.short, "")
  } else {
    (@option.long, "=")
  }

  value = if @has_second_value { @option.second } else { @option.first }
  "{name}{if @is_joined { joint } else { " " }}{value}"
}

// Runs these mentions, followed by any needed option that they leave out.
fn check_repeats(mentions: [Mention]) {
  times = Map.of(Option.all, option => (option, mentions.count(given => given.option == option)))
  var words = mentions.map(mention => mention.words())
  for option in [Option.range, :bearing_error, :grid, :out] {
    if times[option] == 0 { words.push("{option.long} {option.first}") }
  }

  is_choosing = times[:candidate] > 0 or times[:choose] > 0
  if is_choosing { words.push("--candidate 10,70 --candidate 70,10") }
  if is_choosing and times[:choose] == 0 { words.push("--choose 1") }
  has_area = times[:area] > 0 or times[:show_area] > 0
  if has_area and times[:area] == 0 { words.push("--area {Option.area.first}") }
  if (is_choosing or has_area) and times[:target] == 0 { words.push("--target 75") }

  command = words.join(" ")
  repeated = Option.all.filter(option => option is not :tower | :candidate and times[option] > 1)
  spots = mentions.filter(given => given.option == :candidate).map(given => given.has_second_value)
  shares_spot = Set.of(spots).size < spots.size
  if repeated.is_empty() and not shares_spot {
    chooses_two = mentions.any(given => given.option == :choose and given.has_second_value)
    masts = times[:tower] + Int(is_choosing) + Int(chooses_two)
    ran = run_command(command)
    expect ran.exit_code == 0 and ran.stdout.contains(" {masts}, with a range of ")
  } else {
    reason = refusal_of(command)
    expect repeated.any(option => reason == "{option.long} was given twice")
      or (shares_spot and reason == "--candidate is on the same spot as another")
  }
}

test "only a tower can be given twice, even in the same words" with scenarios {
  option = each(Option.all)
  mention = Mention { option, is_short: true, is_joined: false, has_second_value: false }
  with_tool(() => check_repeats([mention, mention]))
}

test "a command is refused just when it repeats an option or a candidate" (given: Mentions)
    with scenarios {
  with_tool(() => check_repeats(given))
}

const holds_no_cell = "--area doesn't hold the centre of any cell"

test "an area is refused if it has no target, or holds no cell" with scenarios {
  with_tool(() => {
    check_refusal("{six_cells} --area '0,0 1500,0 1500,900'", "--area needs --target")
    check_refusal("{six_cells} --target 75 --area '0,0 1500,0 1500,200'", holds_no_cell)
    expect refusal_of("{six_cells} --target 75 --area '0,0 9,0 0,9' -o missing/map.ppm")
      == holds_no_cell
  })
}

test "a malformed area is refused" with scenarios {
  outline = each(
    "",
    "0,0 900,900",
    "0,0 900,0 900",
    "0,0 900,0 900, 900",
    "0,0,900,0,900,900",
    "0,0 900,0 nan,900",
    "0,0 900,0 900,1.1e9",
    "0,0 900,0 900,900 x",
  )

  reason = "--area must be three or more corners X,Y, separated by spaces, each from -1e9 to 1e9"
  with_tool(() => check_refusal("{six_cells} --target 75 --area '{outline}'", reason))
}

pub const repeats_an_edge =
  "--area goes from one corner straight to another more than once in the same direction"

test "an outline that's pasted twice is refused, however it's spelled" with scenarios {
  once = "1000,1000 4000,1000 4000,3000 3000,3000"
  again = each(once, "1000.0,1000 4000,1000.0 4000.0,3000 3000,3000.0")
  command = "{three_masts} --grid 200x150 --target 75 --show-area"
  with_tool(() => {
    check_refusal("{command} --area '{once} {again}'", repeats_an_edge)
    expect run_command("{command} --area '{once}' -o map.ppm").stdout
      .ends_with("4,159 of 6,440 (64.6%) within 75 m\n")
  })
}

// A walk visits five spots, so it often stays put, turns back or takes a step again. Each spot is a
// cell's centre, or a micrometre from the first, and has two spellings that round to it.
type Spot = Int where 0 <= it <= 4
type Walk = List<(Spot, Bool)> where 3 <= it.size <= 8

table spelling_of(spot: Spot, is_plain: Bool) -> Str {
  0 | true  => "250,250"
  0 | false => "250.0000004,2.5e2"
  1 | true  => "250,250.000001"
  1 | false => "250.0,250.0000006"
  2 | true  => "1250,250"
  2 | false => "1249.9999996,+250"
  3 | true  => "1250,750"
  3 | false => "1.25e3,750.00"
  4 | true  => "250,750"
  4 | false => "250,749.9999999"
}

// Compares every two steps, including the one back to the start.
pub fn takes_a_step_twice<T: Equal + Copy>(stops: [T]) -> Bool {
  closed = stops + [stops[0]]
  for later in 0..stops.size {
    for earlier in 0..later {
      is_same = closed[earlier..earlier + 2] == closed[later..later + 2]
      if is_same and closed[later] != closed[later + 1] { return true }
    }
  }

  false
}

test "an outline is refused just when it takes a step twice in the same direction" (walk: Walk)
    with scenarios {
  outline = walk.map(((spot, is_plain)) => spelling_of(spot, is_plain)).join(" ")
  area = "--target 75 --area '{outline}'"
  with_tool(() => {
    if takes_a_step_twice(walk.map(((spot, _)) => spot)) {
      check_refusal("{six_cells} {area}", repeats_an_edge)
    } else if walk.all(((spot, _)) => spot == 1) {
      check_refusal("{six_cells} {area}", holds_no_cell)
    } else {
      expect run_command("{six_cells} {area} -o map.ppm").exit_code == 0
    }
  })
}

test "any outline is refused if it's pasted again, unless it's all one spot" (
  walk: Walk,
  is_closed: Bool,
  more_copies: Small,
) with scenarios {
  var corners = walk.map(((spot, is_plain)) => spelling_of(spot, is_plain))
  if is_closed { corners.push(corners[0]) }
  if walk.all(((spot, _)) => spot == walk[0].0) { return }
  pasted = "{corners.join(" ")} ".repeat(1 + more_copies)
  with_tool(() => check_refusal("{six_cells} --target 75 --area '{pasted}'", repeats_an_edge))
}

test "--show-area is refused without an area, twice or with a value" with scenarios {
  area = "--target 75 --area '0,0 1500,0 1500,900'"
  (more, reason) = each(
    ("--show-area", "--show-area needs --area"),
    ("--target 75 --show-area", "--show-area needs --area"),
    ("{area} --show-area --show-area", "--show-area was given twice"),
    ("{area} --show-area=false", "--show-area doesn't take a value"),
  )

  with_tool(() => check_refusal("{six_cells} {more}", reason))
}

test "a choice that can't be made is refused" with scenarios {
  pair = "--candidate 1000,40 --candidate 900,100"
  too_many = "--choose is more than the number of --candidate sites"
  on_another = "--candidate is on the same spot as another"
  on_tower = "--candidate is on the same spot as a tower"
  (more, reason) = each(
    ("{pair} --choose 1", "--choose needs --target"),
    ("--target 75 --candidate 900,100", "--candidate needs --choose"),
    ("--target 75 {pair} --choose 0", "--choose must be 1 to 20"),
    ("--target 75 {pair} --choose -1", "--choose must be 1 to 20"),
    ("--target 75 {pair} --choose 3", too_many),
    ("--target 75 --choose 1", too_many),
    (
      "--target 75 {candidates_in_line(21)} --choose 1",
      "--candidate: can be given at most 20 times",
    ),
    ("--target 75 --candidate 5 --choose 1", "--candidate {not_a_position}"),
    ("--target 75 {pair} --candidate 1000.0,40 --choose 2", on_another),
    ("--target 75 {pair} --candidate 900,100.0000001 --choose 2", on_another),
    ("--target 75 --candidate 1.1e3,-0 --choose 1", on_tower),
    ("--target 75 --candidate 1100.0000004,0 --choose 1", on_tower),
    ("--target 75 {pair} --choose 1 --area '0,0 9,0 0,9'", holds_no_cell),
  )

  with_tool(() => check_refusal("{six_cells} {more}", reason))
}

const too_many_cells = "--grid can have at most 25,000,000 cells"
const too_many_pixels = "--zoom would make a picture of more than 400,000,000 pixels"

test "a grid or a picture that's too large is refused, with its limit" with scenarios {
  (size, reason) = each(
    ("--grid 1000000x1000000", too_many_cells),
    ("--grid 5001x5000 --cell-size 1 --zoom 1", too_many_cells),
    ("--grid 5000x5001 --zoom 5", too_many_cells),
    ("--grid 1000000x1000000 --zoom 1000 --target 75", too_many_cells),
    ("--grid 200x150 --zoom 116", too_many_pixels),
    ("--grid 5000x5000 --zoom 5", too_many_pixels),
  )

  with_tool(() => check_refusal("{three_masts} {size}", reason))
}

// The sizes are drawn at each limit, or a row past it. One that's allowed gets as far as the
// missing folder, so no large map is made.
type Columns = Int where 26 <= it <= 1_000_000
type AnyZoom = Int where 1 <= it <= 1000

test "a size is refused just when it's over a limit" (
  columns: Columns,
  zoom: AnyZoom,
  is_near_pixel_limit: Bool,
  has_extra_row: Bool,
) with scenarios {
  most_cells = if is_near_pixel_limit { 400_000_000 / (zoom * zoom) } else { 25_000_000 }
  rows = (most_cells / columns + Int(has_extra_row)).clamp(1, 1_000_000)
  with_tool(() => {
    command = "{three_masts} --grid {columns}x{rows} --zoom {zoom} -o missing/map.ppm"
    if columns * rows > 25_000_000 {
      expect refusal_of(command) == too_many_cells
    } else if (columns * zoom) * (rows * zoom) > 400_000_000 {
      expect refusal_of(command) == too_many_pixels
    } else {
      ran = run_command(command)
      expect ran.exit_code == 1 and ran.stderr.contains("no such file or folder")
    }
  })
}

test "of several mistakes, a refusal always names the same one" with scenarios {
  twice = "--target 75 --area '0,0 9,0 0,9 0,0 9,0 0,9'"
  pair = "--target 75 --candidate 250,150 --candidate 250,150"
  (mistakes, reason) = each(
    ("--zoom 0 --show-area --show-area", "--show-area was given twice"),
    ("--zoom 0 --show-area", "--zoom must be 1 to 1000"),
    ("--area '0,0 9,0 0,9' --choose 1", "--area needs --target"),
    ("--show-area --choose 1", "--show-area needs --area"),
    ("--choose 1", "--choose needs --target"),
    (pair, "--candidate needs --choose"),
    ("{pair} --choose 3", "--choose is more than the number of --candidate sites"),
    ("{pair} --choose 1", "--candidate is on the same spot as another"),
    ("{twice} --candidate 250,150 --choose 1", "--candidate is on the same spot as a tower"),
    ("{twice} --grid 9000x9000", repeats_an_edge),
    ("--target 75 --area '0,0 9,0 0,9' --grid 5000x5000 --zoom 5", too_many_pixels),
  )

  with_tool(() => check_refusal(layout_with(mistakes), reason))
}
