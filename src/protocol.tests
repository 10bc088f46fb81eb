test "commands are written" {
  expect encode(Order { zone: "vines", command: :open(3) }) == "open vines 3\n"
  expect encode(Order { zone: "vines", command: :close(0) }) == "close vines 0\n"
}

test "reports are read" {
  expect decode("opened vines 3") == :opened("vines", 3)
  expect decode("closed vines 0") == :closed("vines", 0)
  expect decode(" meter  vines 5030 ") == :meter("vines", 5030)
  expect decode("leak main") == :alarm("main", :leak)
  expect decode("clear main") == :alarm("main", :clear)
}

test "a damaged report isn't guessed at" {
  line = each(
    "",
    "closed vines",
    "closed vines 1 2",
    "closed vines 9007199254740992",
    "meter vines -1",
    "meter vines 1.5",
    "meter vines 99999999999999999999",
    "clear",
    "clear ma/in",
    "open vines 1",
  )
  expect decode(line) is none
}

test "no line causes a panic" (line: List<u8>) { _ = decode(line) }
