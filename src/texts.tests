// Every character that an argument can hold is kept as it was typed.
import shlex
import system
import server/scenarios { run_command, write_file }
import ./history { History }
import ./layout { Head }
import ./main

// A simulated machine passes arguments as they are, so this escapes them as a real one does.
fn score(words: [Text]) -> Text {
  result = run_command("s {system.decode_file_name(shlex.join(words))}")
  expect (result.exit_code, result.stderr) == (0, "")
  result.stdout
}

const plane_size = 0x1_0000

// All of one of Unicode's 17 planes, apart from the characters that `is_left_out` picks.
fn plane_text(plane: Int, is_left_out: fn(Char) -> Bool) -> Text {
  var text = ""
  for code in plane * plane_size..(plane + 1) * plane_size {
    if Char.of(u32(code)) is some(char) and not is_left_out(char) { text.push_char(char) }
  }

  text
}

test "a measure may hold any character" with scenarios {
  run_as_written()
  text = plane_text(each(0..17), char => char is '\0' | '\n')
  scenarios.run(main.main, autostart: false, () => {
    _ = score(["init"])
    _ = score(["append", "C", text])
    _ = score(["replace", "1", text])
    _ = score(["insert", "1", text])
    expect score(["print"]) == "1 | {text}\n2 | {text}\n3 | {text}\n"
  })
}

test "a name may hold any character but a control or a line break" with scenarios {
  run_as_written()
  name = plane_text(each(0..17), char => Int(char) is 0..=0x1f | 0x85 | 0x2028 | 0x2029)
  scenarios.run(main.main, autostart: false, () => {
    _ = score(["init"])
    _ = score(["name", name])
    expect score(["editions"]) == "{name}: state 0\n"
    for command in ["print", "open", "unname"] { _ = score([command, name]) }
  })
}

// These are all that Unicode says must end a line (UAX #14).
const line_breaks = "\n\u{b}\u{c}\r\u{85}\u{2028}\u{2029}"

test "no kind of line break gets into a name" with scenarios {
  line_break = each(line_breaks.char_list())
  name = each("{line_break}a", "a{line_break}b", "a{line_break}")
  scenarios.run(main.main, autostart: false, () => {
    _ = score(["init"])
    expect run_command("s name '{name}'").exit_code == 2
    expect score(["editions"]) == ""
  })
}

test "a saved edition can be used, even if its name has a line break" with scenarios {
  name = "a\u{2028}b"
  var saved = History.new()
  log = layout.apply_and_encode(edit saved, [:name(name)])
  scenarios.run(main.main, autostart: false, () => {
    write_file("s/history-0.log", log)
    write_file("s/head", Head {}.extended(log).encode())
    for command in ["print", "open", "unname"] { _ = score([command, name]) }
    expect score(["editions"]) == ""
  })
}
