// A kill, a power cut or a disk error at each file operation of a change.
import server/scenarios { check_all_or_nothing }
import ../main { with_machine }
import ./samples { sample_rows, with_holes }

test "whatever fails, a command is done in full or not at all" with scenarios {
  command = each("db shrink", "db load pets", "db delete-range pets 42 55", "db drop pets")
  reads: List<Text> = ["db tables", "db scan pets", "db check"]
  with_holes(() => check_all_or_nothing(command, input: sample_rows(55, 105), reads: reads))
}

test "whatever fails, init makes a whole store or none" with scenarios {
  with_machine(() => check_all_or_nothing("db init", reads: ["db check"]))
}
