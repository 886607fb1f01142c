import file_details
import system { FakeDisk }
import server/scenarios { read_file, read_file_bytes, run_command, write_file }
import ./main { with_tool }
import ./testing/command { cassegrain, periscope, refused }

test "a file that can't be read isn't taken to be safe, unless it's empty"
    with Fs, Disk, FileInfo, FileControl = FakeDisk.new() {
  io.save("mine.json", "\{}")
  io.save("empty.svg", "")
  file_details.chmod("mine.json", 0o200)
  file_details.chmod("empty.svg", 0o200)
  expect holds_layout("mine.json") fails io.Error { reason: :denied, .. }
  expect not holds_layout("empty.svg")
}

test "the drawing doesn't replace the layout" with scenarios {
  with_tool(() => {
    expect run_command("periscope.json --svg ./periscope.json")
      == refused("--svg would overwrite the layout")
    expect read_file("periscope.json") == periscope
  })
}

test "the drawing doesn't replace a layout that came on standard input" with scenarios {
  with_tool(() => {
    expect run_command("--svg periscope.json", input: periscope)
      == refused("--svg would overwrite the layout")
    expect read_file("periscope.json") == periscope
  })
}

test "the drawing doesn't replace a layout other than the one that was read" with scenarios {
  edited = periscope.replace("150", "160")
  (arguments, input) = each(("--svg mine.json periscope.json", ""), ("--svg mine.json", periscope))
  with_tool(() => {
    write_file("mine.json", "\n{edited}")
    expect run_command(arguments, input: input) == refused("--svg would overwrite the layout")
    expect read_file("mine.json") == "\n{edited}"
  })
}

table Saved | unit_size: Int | is_marked: Bool | is_big_endian: Bool {
  plain     | 1              | false           | false
  utf8      | 1              | true            | false
  utf16_le  | 2              | true            | false
  utf16_be  | 2              | true            | true
  utf32_le  | 4              | true            | false
  utf32_be  | 4              | true            | true
}

// Each character has to fit in one unit of UTF-16.
fn Saved.bytes_of(self, text: Str) -> List<u8> {
  marked = if @is_marked { "\u{feff}{text}" } else { "{text}" }
  if @unit_size == 1 { return copy marked.bytes }

  marked.char_list().flat_map(char => {
    unit = u32(Int(char)).le_bytes()
    if @is_big_endian { unit[..@unit_size].reversed() } else { copy unit[..@unit_size] }
  })
}

table Blank | text: Str {
  space     | " "
  tab       | "\t"
  line      | "\r\n"
  page      | "\u{c}"
  no_break  | "\u{a0}"
  wide      | "\u{3000}"
}

table Contents | text: Str          | is_kept: Bool {
  layout       | periscope          | true
  other_layout | cassegrain         | true
  unfinished   | "\{\"beam\": oops" | true
  brace        | "\{"               | true
  nothing      | ""                 | false
  drawing      | "<svg>\{}</svg>"   | false
  list         | "[\{}]"            | false
  half_brace   | "\u{7b20}\u{207b}" | false
}

test "--svg keeps just the files that open with a brace, however they were saved" (
  saved: Saved,
  blanks: [Blank?; 3],
  is_long: Bool,
  contents: Contents,
) with scenarios {
  set_time_limit(120s)
  lead = blanks.filter_map(blank => blank?.text).join("").repeat(if is_long { 9000 } else { 1 })
  before = saved.bytes_of(lead + contents.text)
  with_tool(() => {
    write_file("mine", before)
    ran = run_command("periscope.json --svg mine")
    if contents.is_kept {
      expect ran == refused("--svg would overwrite the layout")
      expect read_file_bytes("mine") == before
    } else {
      expect ran.exit_code == 0 and read_file("mine")?.starts_with("<svg xmlns") == true
    }
  })
}
