fn lines_of(file: [u8]) -> List<Text> { parse(file).map(find => find.line()) }

test "each word goes in its own field" {
  found = Point { x: 300.0, y: 480.0 }
  expect parse("net 300 480 100 40 90")
    == [Find { name: "net", found, step: 100, youngest: 40, oldest: 90 }]
}

test "spacing, comments and carriage returns make no difference, and the order is kept" {
  file = concat([
    "#net 1 2 3\n\n \t \r\n\r\n\tnet   300\t 480 0100 40 100 \r\n  # not UTF-8: ",
    [0xff],
    "\nbuoy-7 620 380 160 40 121\r",
  ])

  expect lines_of(file) == ["net 300 480 100 40 100", "buoy-7 620 380 160 40 121"]
}

test "a find can be at each limit" {
  line = each(
    "- 1 480 1 1 1",
    "abcdefghijklmnopqrstuvwxyz-01239 1439 480 1000000000 1 1000000000",
    "7 720 959 1000000000 1000000000 1000000000",
  )

  expect lines_of(line) == [line]
}

fn mistake_in(line: Str) -> Mistake? {
  _ = parse("# ignored, but counted\n\nnet 300 480 9 1 9\n{line}\nbad too\n") catch problem {
    return if problem is :bad_line(4, mistake) { mistake } else { none }
  }

  none
}

test mistake_in {
  "raft 620 380 40 10"                            => :word_count
  "raft 620 380 40 10 40 # a comment"             => :word_count
  "raft 620 380 40 10\r40"                        => :word_count
  "\u{c}"                                         => :word_count
  "Raft 620 380 40 10 40"                         => :bad_name
  "a_b 620 380 40 10 40"                          => :bad_name
  "../a 620 380 40 10 40"                         => :bad_name
  "bouée 620 380 40 10 40"                        => :bad_name
  "abcdefghijklmnopqrstuvwxyz-012345 1 480 1 1 1" => :bad_name
  "raft 620.0 380 40 10 40"                       => :not_number
  "raft 620 -380 40 10 40"                        => :not_number
  "raft 620 380 +40 10 40"                        => :not_number
  "raft 620 380 40 10 40\r\r"                     => :not_number
  "raft 560 690 40 10 40"                         => :not_at_sea
  "raft 0 480 40 10 40"                           => :not_at_sea
  "raft 720 960 40 10 40"                         => :not_at_sea
  "raft 66156 380 40 10 40"                       => :not_at_sea
  "raft 620 18446744073709551996 40 10 40"        => :not_at_sea
  "raft 620 380 40 0 40"                          => :bad_steps
  "raft 620 380 40 11 10"                         => :bad_steps
  "raft 620 380 40 10 41"                         => :bad_steps
  "raft 620 380 1000000001 10 40"                 => :bad_steps
  "raft 620 380 18446744073709551656 10 40"       => :bad_steps
  "net 620 380 40 10 40"                          => :repeated_name
}

test "there are 1 to 100 finds" {
  expect parse(each("", "\n", "# nothing\n")) fails :no_finds

  file = List.filled_by(100, index => "f{index} 300 480 9 1 9\n").join("")
  expect parse(file + "# the end\n").size == 100
  expect parse(file + "\nextra 300 480 9 1 9") fails :bad_line(102, :too_many)
}

test "a file with any byte changed is refused, or has finds whose lines read back" (byte: u8) {
  for at in 0..39 {
    var file = copy "net 300 480 100 40 90\r\n#\nb 9 480 2 1 2\n".bytes
    file[at] = byte
    finds = parse(file) catch _ { continue }
    expect parse(finds.map(find => find.line()).join("\n")) == finds
  }
}
