// Refuses an option of `near` that's short of numbers, such as `--axis 1 1`.
//
// The parser can't do this. It fills such an option from whatever follows, and then blames those
// arguments, or finds no fault at all if the option is given again.
import cli
import system { unquoted_line }
import ./measurement { Measurement }

// An option that takes several numbers.
data NumberList { option: Text, value_names: List<Text> }

// These come from the help, which is where the parser shows what a Measurement declares.
const number_lists: List<NumberList> = measurement_help().filter_map(line => NumberList.of(line))

fn measurement_help() -> List<Text> {
  _ = cli.parse<Measurement>("csl", ["--help"]) catch request {
    return request.help.map(line => line.unquoted())
  }

  panic("--help stops the parser")
}

// Reads a line such as "  --axis U V W    its axis". Returns none for any other kind of line.
fn NumberList.of(help_line: Str) -> NumberList? {
  (usage, _description) = help_line.trim().cut_text("  ")
  words = usage.words().map(word => "{word}")
  if words.size <= 2 or not words[0].starts_with("--") { return none }
  NumberList { option: words[0], value_names: copy words[1..] }
}

pub fn check_number_lists(arguments: [Setting]) {
  for at, argument in arguments {
    if argument == "--" { return }
    list = number_lists.first_where(list => list.option == argument) else continue
    if not list.is_filled_by(arguments[at + 1..]) { fail cli.invalid("csl", list.refusal()) }
  }
}

fn NumberList.is_filled_by(self, following: [Setting]) -> Bool {
  count = @value_names.size
  following.size >= count and following[..count].all(word => word.to_float() is not none)
}

fn NumberList.refusal(self) -> LogLine {
  names = @value_names.join(" ")
  unquoted_line("{@option} takes {@value_names.size} numbers, with spaces between them: {names}")
}
