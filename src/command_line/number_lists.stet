// Refuses an option that's short of numbers, such as `--axis 1 1`.
import cli

// The options of a Measurement that take several numbers.
table NumberList | option: LogLine | count: Size | values: LogLine {
  axis           | "--axis"        | 3           | "U V W"
  quaternion     | "--quaternion"  | 4           | "W X Y Z"
  euler          | "--euler"       | 6           | "A1 A A2 B1 B B2"
}

pub fn check_number_lists(arguments: [Setting]) {
  if not arguments.any(argument => argument == "near") { return }
  for at, argument in arguments {
    if argument == "--" { return }
    list = NumberList.all.first_where(list => list.option == argument) else continue
    following = arguments[at + 1..].first_items(list.count)
    if following.count(word => word.to_float() is not none) < list.count {
      fail cli.invalid(
        "csl",
        "{list.option} takes {list.count} numbers, with spaces between them: {list.values}",
      )
    }
  }
}
