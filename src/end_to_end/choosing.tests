// Choosing sites with --candidate and --choose.
import server/scenarios { CommandResult, run_command }
import /src/main { count_after, saved_digest, saved_map, with_tool }
import ./commands { Offers, Plan, Small, Step, candidates_in_line, given_as, layout, valley }
import ./expected { legend_of, marked_line, valley_legend, valley_summary }

test "two of six candidates are chosen, in whatever order they're given" with scenarios {
  sites = "2500,2900 1800,1100 2600,500 300,2000 1000,1100 3400,900".words().list()
  offered = each(sites, sites.reversed()).map(site => "--candidate {site}").join(" ")
  report = """
    {valley_legend}
    {marked_line}

    {valley_summary}

    Study area    34 of 80 cells
    Usable in it  33 of 34 (97.1%)
    On target     20 of 34 (58.8%) within 75 m

    Rank  On target  Usable  Sites
       1         20      33  1800,1100 2500,2900
       2         19      33  1000,1100 3400,900
       3         18      33  1000,1100 2500,2900
       4         18      29  300,2000 1000,1100
       5         17      33  1800,1100 3400,900

    """

  with_tool(() => {
    area = "--target 75 --area '200,200 1300,200 3900,2100 3900,2900 2900,2900 200,1100'"
    expect run_command("{valley} {area} {offered} --choose 2 -o map.ppm")
      == CommandResult { stdout: report }
  })
}

test "every mast can be chosen, with no tower standing" with scenarios {
  legend = legend_of(
    cells: "0 2 26 11 16 3 5 2 0 7 8",
    shares: "0.0 2.5 32.5 13.8 20.0 3.8 6.3 2.5 0.0 8.8 10.0",
  )

  report = """
    {legend}
    {marked_line}

    Map           10 x 8 cells of 400 m
    Towers        3, with a range of 2400 m
    Usable        65 of 80 (81.3%)
    Best error    49.0 m at 3000,1400
    Median error  79.1 m
    Worst error   184.7 m at 3800,2200

    Study area    80 of 80 cells
    Usable in it  65 of 80 (81.3%)
    On target     28 of 80 (35.0%) within 75 m

    Rank  On target  Usable  Sites
       1         28      65  900,1700 2000,700 3400,900
       2         19      67  900,1700 2000,700 2500,2900
       3         17      60  2000,700 2500,2900 3400,900
       4          8      59  900,1700 2500,2900 3400,900

    """

  with_tool(() => {
    offered = given_as("--candidate", ["2500,2900", "900,1700", "2000,700", "3400,900"])
    ground = "--range 2400 --bearing-error 2 --grid 10x8 --cell-size 400 --seed 7"
    command = "{ground} --target 75 {offered} --choose 3 -o map.ppm"
    expect run_command(command) == CommandResult { stdout: report }
    expect saved_digest() == "ca0a7cd1c3f195235597b87be21fb5f28693a2a7230234c1bea1a1f75bbe5e3f"
  })
}

test "with nothing on target, choices are ranked by usable cells and then by sites" with scenarios {
  legend = legend_of(
    cells: "0 2 2 2 0 0 0 0 0 0 0",
    shares: "0.0 33.3 33.3 33.3 0.0 0.0 0.0 0.0 0.0 0.0 0.0",
  )

  report = """
    {legend}
    {marked_line}

    Map           3 x 2 cells of 500 m
    Towers        2, with a range of 2400 m
    Usable        6 of 6 (100.0%)
    Best error    33.4 m at 750,250
    Median error  52.4 m
    Worst error   88.6 m at 1250,750

    Study area    6 of 6 cells
    Usable in it  6 of 6 (100.0%)
    On target     0 of 6 (0.0%) within 5 m

    Rank  On target  Usable  Sites
       1          0       6  1000,-20.5
       2          0       5  900,100
       3          0       5  1000,40
       4          0       0  -9000,0

    """

  with_tool(() => {
    mast = "-t 0,0 --range 2400 --bearing-error 2 --grid 3x2 --cell-size 500 --max-bias 0"
    offered = "--candidate 1000,40 --candidate -9000,0 --candidate 1000,-20.5 --candidate 900,100"
    expect run_command("{mast} --target 5 {offered} --choose 1 -o map.ppm")
      == CommandResult { stdout: report }
  })
}

test "twenty candidates can all be chosen, and towers may still share a spot" with scenarios {
  with_tool(() => {
    ran = run_command(
      "{layout} -t 250,150 --target 9 {candidates_in_line(20)} --choose 20 -o map.ppm"
    )
    expect ran.exit_code == 0 and ran.stdout.contains(" 23, with a range of ")
  })
}

test "the ranking groups large counts, and keeps sites a micrometre apart" with scenarios {
  with_tool(() => {
    mast = "-t -500,500 --range 9000 --bearing-error 2 --min-angle 0 --grid 40x30 --zoom 1"
    offered = "--candidate 0.000001,-900 --candidate -0,-900 --choose 1"
    expect run_command("{mast} --target 1e9 {offered} -o map.ppm").stdout.lines().last_items(3) == [
      "Rank  On target  Usable  Sites",
      "   1      1,200   1,200  0,-900",
      "   2      1,200   1,200  0.000001,-900",
    ]
  })
}

type Metres = Int where 1 <= it <= 60

test "a choice gives the same map and counts as its sites do by -t" (
  plan: Plan,
  offers: Offers,
  drawn_count: Small,
  target: Metres,
  corners: ((Step, Step), (Step, Step))?,
) with scenarios {
  // A candidate that shares a spot is refused, so each one is nudged off the towers and the others.
  sites = List.filled_by(offers.size, at => "{50 * offers[at].0}.{at + 1},{50 * offers[at].1}")
  count = min(drawn_count, sites.size)
  area = corners.map(((a, b)) => "--area '50,50 {50 * a.0},{50 * a.1} {50 * b.0},{50 * b.1}'")
  scoring = "{plan.command()} --target {target} {area else ""}"
  with_tool(() => {
    offered = given_as("--candidate", sites.map(site => site[..]))
    printed = run_command("{scoring} {offered} --choose {count}").stdout
    saved = saved_map()
    (top, some(ranks)) =
      printed.cut_text("\nRank  On target  Usable  Sites\n") else panic("there's no ranking")

    for at, line in ranks.lines() {
      words = line.words().list()
      expect words[0] == "{at + 1}" and words.size == 3 + count
      masts = given_as("-t", words[3..])
      scored = run_command("{masts} {scoring}").stdout
      expect words[1] == count_after("On target", scored)
      expect words[2] == count_after("Usable in it", scored)
      if at > 0 { continue }

      expect top == scored
      plain = run_command("{masts} {plan.command()}")
      expect top.starts_with("{plain.stdout}\nStudy area")
      expect saved_map() == saved
    }
  })
}
