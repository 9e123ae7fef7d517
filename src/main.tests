// Helpers for the tests in end_to_end/, which run the real main on a simulated machine.
import codec
import sha256
import server/scenarios { read_file_bytes, run_command }

pub fn with_tool(scene: fn()) {
  scenarios.run(main, autostart: false, files: [("old.ppm", "an earlier map")], scene)
}

pub fn saved_map() -> List<u8> { read_file_bytes("map.ppm") else panic("no map was saved") }

pub fn saved_digest() -> Text { codec.hex(sha256.sha256(saved_map())) }

// Returns each pixel as six hex digits. The map has to have this size, and no other bytes.
pub fn saved_pixels(width: Int, height: Int) -> List<Text> {
  saved = saved_map()
  pixels = saved.strip_prefix("P6\n{width} {height}\n255\n") else panic("the header is wrong")
  expect pixels.size == 3 * width * height
  pixels.chunks(3).map(rgb => codec.hex(rgb))
}

// Returns each file's name and bytes.
pub fn all_files() -> Map<Text, List<u8>> {
  scenarios.main_host().edit_disk(disk => copy disk.files)
}

// Runs a command that has to be refused, and returns the reason that it gives. A refusal exits with
// 2, prints nothing else, changes no file and adds none.
pub fn refusal_of(command: Str) -> Text {
  before = all_files()
  ran = run_command(command)
  expect ran.exit_code == 2 and ran.stdout == ""
  expect all_files() == before
  ran.stderr.strip_prefix("fixmap: ")?.strip_suffix(" (see --help)\n")
    else panic("a refusal has the wrong form: {ran.stderr}")
}

// The command has no -o, and is tried on a file that exists and on one that doesn't.
pub fn check_refusal(command: Str, reason: Str) {
  for file in ["old.ppm", "new.ppm"] { expect refusal_of("{command} -o {file}") == reason }
}

// Returns the first number on the line that starts with `label`.
pub fn count_after(label: Str, printed: Str) -> Text {
  (_, some(rest)) = printed.cut_text("\n{label}") else panic("the line is missing")
  rest.words().first() else panic("the line has no count")
}
