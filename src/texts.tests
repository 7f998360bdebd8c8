// Every character that an argument can hold is kept as it was typed.
import shlex
import system
import server/scenarios { write_file }
import ./helpers { failure, score, with_empty_disk, with_score }
import ./history { History }
import ./layout { Head }

// A simulated machine passes arguments as they are, so this escapes one as a real machine does.
fn typed(text: Text) -> Text { system.decode_file_name(shlex.join([text])) }

const plane_size = 0x1_0000

// All of one of Unicode's 17 planes, apart from the characters that `is_left_out` picks.
fn plane_text(plane: Int, is_left_out: fn(Char) -> Bool) -> Text {
  var text = ""
  for code in plane * plane_size..(plane + 1) * plane_size {
    if Char.of(u32(code)) is some(char) and not is_left_out(char) { text.push_char(char) }
  }

  text
}

test "a measure may hold any character" with scenarios {
  run_as_written()
  text = plane_text(each(0..17), char => char is '\0' | '\n')
  with_score([], () => {
    _ = score("append C {typed(text)}")
    _ = score("replace 1 {typed(text)}")
    _ = score("insert 1 {typed(text)}")
    expect score("print") == "1 | {text}\n2 | {text}\n3 | {text}\n"
  })
}

test "a name may hold any character but a control or a line break" with scenarios {
  run_as_written()
  name = plane_text(each(0..17), char => Int(char) is 0..=0x1f | 0x85 | 0x2028 | 0x2029)
  with_score([], () => {
    _ = score("name {typed(name)}")
    expect score("editions") == "{name}: state 0\n"
    for command in ["print", "open", "unname"] { _ = score("{command} {typed(name)}") }
  })
}

// These are all that Unicode says must end a line (UAX #14).
const line_breaks = "\n\u{b}\u{c}\r\u{85}\u{2028}\u{2029}"

test "no kind of line break gets into a name" with scenarios {
  line_break = each(line_breaks.char_list())
  name = each("{line_break}a", "a{line_break}b", "a{line_break}")
  with_score([], () => {
    _ = failure("name '{name}'", 2)
    expect score("editions") == ""
  })
}

test "a saved edition can be used, even if its name has a line break" with scenarios {
  name = "a\u{2028}b"
  var saved = History.new()
  log = layout.apply_and_encode(edit saved, [:name(name)])
  with_empty_disk(() => {
    write_file("s/history-0.log", log)
    write_file("s/head", Head {}.extended(log).encode())
    for command in ["print", "open", "unname"] { _ = score("{command} {typed(name)}") }
    expect score("editions") == ""
  })
}
