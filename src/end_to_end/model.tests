// Generated commands, compared with a plain Map.
import server/scenarios { run_command }
import ../layout { FillPercent }
import ../main { data_bytes, ebb, numbers_in, with_store }
import ./samples { StepPages, warnings_for }

type Name = pets | vets
type Key = Int where 0 <= it < 100
type ValueSize = Int where 0 <= it <= 300
type Actions = List<Action> where it.size <= 12

type Action =
  | load(Name, first: Key, count: Key, ValueSize)
  | delete_range(Name, Key, Key)
  | thin_out(Name)
  | recreate(Name)
  | shrink(StepPages)
  | repack(Name, StepPages, FillPercent?)

// The model is a Map of the rows of both tables.
type Model = Map<(Name, Int), Text>

fn apply(edit model: Model, action: Action) {
  match action {
    :load(name, first, count, size) => {
      var input = ""
      for key in first..=first + count {
        model[(name, key)] = "{key},".repeat(size).first_bytes(size / (1 + key % 3))
        input.add("{key}\t{model[(name, key)]}\n")
      }

      _ = ebb("load {name.name}", input)
    }
    :delete_range(name, first, last) => {
      _ = ebb("delete-range {name.name} {first} {last}")
      model.retain((place, _) => place.0 != name or not (first <= place.1 <= last))
    }
    :thin_out(name) => {
      _ = ebb("delete {name.name} {List.filled_by(100, n => "{2 * n}").join(" ")}")
      model.retain((place, _) => place.0 != name or place.1 % 2 == 1)
    }
    :recreate(name) => {
      _ = ebb("drop {name.name}") + ebb("create {name.name}")
      model.retain((place, _) => place.0 != name)
    }
    :shrink(limit) => {
      size_before = data_bytes().size
      [moved, returned, left] = numbers_in(ebb("shrink --pages {limit}")) else panic("no report")
      expect moved <= limit and (moved == limit or left == 0)
      expect returned == size_before - data_bytes().size and returned >= moved * 128
    }
    :repack(name, limit, fill) => {
      command = "repack {name.name} --fill {fill else 100}"
      size_before = data_bytes().size
      outcomes = ["--dry-run", "--pages {limit + 1}"].map(how => run_command("db {command} {how}"))
      warning = warnings_for([name.name], fill else 100)
      expect outcomes.all(outcome => (outcome.exit_code, outcome.stderr) == (0, warning))
      [pages, packed, promised] = numbers_in(outcomes[0].stdout) else panic("no forecast")
      [.., freed, _, returned, left] = numbers_in(outcomes[1].stdout) else panic("no report")
      expect (freed, returned, left) == (pages - packed, promised, 0)
      expect returned == size_before - data_bytes().size
    }
  }
}

fn expect_store_matches(model: Model) {
  expect ebb("check") == "ok\n"
  for name in Name.all {
    keys = model.keys().filter(place => place.0 == name).map(place => place.1).sorted()
    expect ebb("scan {name.name}") == keys.map(key => "{key}\t{model[(name, key)]}\n").join("")
  }
}

test "the store agrees with a plain Map after every command" (actions: Actions) with scenarios {
  with_store(() => {
    var model: Model = Map()
    _ = ebb("create vets")
    opening: List<Action> = [:load(:pets, 0, 80, 120), :load(:vets, 20, 60, 90)]
    for action in opening + actions {
      apply(edit model, action)
      expect_store_matches(model)
    }

    _ = ebb("shrink --all --pages 50")
    expect_store_matches(model)
    size = data_bytes().size
    expect numbers_in(ebb("stats")) == [size, 128, size / 128, 0]
  })
}
