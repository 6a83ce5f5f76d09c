import ../rules/helpers { march }
import ./dates

test "a row with a cell too few or too many fails the paste, and is named by its line" {
  row = each("Diaz", "Diaz\t", "\t4/6", "Diaz\t4/6\t4/7")
  expect hearings(
    "Cruz\t3/30\n\n{row}\n",
    text => dates.parse(text, march(1)),
  ) fails UnreadableRow { number: 3 }
}
