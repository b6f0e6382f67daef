// An implementation under test, as the command line names it, and how to start it.
import exec
import shlex
import ./probe_process

// A name goes into the names of transcript files, where dots separate the parts.
pub type Name = Text where not it.is_empty() and it.bytes.all(byte => is_name_byte(byte))

fn is_name_byte(byte: u8) -> Bool {
  byte.is_letter() or byte.is_digit() or byte is '-' | '_' | '+'
}

pub data Implementation { name: Name, program: Text, arguments: List<Text>, is_probe: Bool = false }

// This path finds the relay's own program from any folder, even if its file is replaced meanwhile.
pub const own_program: Text = "/proc/self/exe"

pub const probe = Implementation {
  name: "probe",
  program: own_program,
  arguments: [probe_process.flag],
  is_probe: true,
}

pub table Invalid | message: LogLine {
  no_name         | "expected NAME=COMMAND"
  bad_name        | "a name can only have letters, digits, -, _ and +"
  no_command      | "the command is empty"
  open_quote      | "the command has an unfinished quote or escape"
}

// Reads NAME=COMMAND. The command is split into words as a shell would, but nothing is expanded.
pub fn parse(operand: Str) -> Implementation {
  (before, some(command)) = operand.cut('=') else fail Invalid.no_name
  name = Name.of(before) else fail Invalid.bad_name
  words = shlex.split(command) else fail Invalid.open_quote
  program = words.first() else fail Invalid.no_command
  Implementation { name, program, arguments: words[1..] }
}

// Says who played a part, for a transcript's heading.
pub fn Implementation.describe(self, part: [Text]) -> Text {
  if @is_probe {
    return "{@name}, the relay's own probe, given {part.join(" ")}"
  }

  "{@name}, run as {@command_line(part)}"
}

// The program and the arguments that play a part.
pub fn Implementation.words(self, part: [Text]) -> List<Text> { [@program] + @arguments + part }

// The same, as it could be typed into a shell.
fn Implementation.command_line(self, part: [Text]) -> Text {
  @words(part).map(word => shlex.quote(word)).join(" ")
}

pub fn command_of(words: [Text]) -> Command { exec.any_program(words[0], words[1..]) }

test "an operand is a name and a command" {
  parsed = parse("c++=env MODE=fast './my peer'")
  expect parsed
    == Implementation { name: "c++", program: "env", arguments: ["MODE=fast", "./my peer"] }
  expect shlex.split(parsed.command_line(["--send", "1"]))
    == ["env", "MODE=fast", "./my peer", "--send", "1"]
  expect parse("./peer") fails :no_name
  expect parse(each("=peer", "../x=peer", "a.b=peer")) fails :bad_name
  expect parse("go= ") fails :no_command
  expect parse("go='peer") fails :open_quote
}
