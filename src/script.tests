test parse_step {
  "put hall 4MB"          => :put("hall", :generated(4_000_000))
  "put 14/8/5.b3dm 2KiB"  => :put("14/8/5.b3dm", :generated(2048))
  "put hall 0"            => :put("hall", :generated(0))
  `send hall "a # "b" c"` => :send("hall", :text(`a # "b" c`))
  `put hall ""`           => :put("hall", :text(""))
  "  get\thall "          => :plain_read("hall")
  "get hall  from\tc "    => :named_read("hall", :c)
  "get from"              => :plain_read("from")
  "get from from D"       => :named_read("from", :d)
  "crash leader  b"       => :crash([:leader, :server(:b)])
  "restart all"           => :restart([:all])
  "replace leader d"      => :replace([:leader, :server(:d)])
  "split A E"             => :split([:server(:a), :server(:e)])
  "heal"                  => :heal
  "noise 100%"            => :noise(100)
  "elect C"               => :elect(:c)
  "wait 20ms"             => :wait(20)
  "wait 3s"               => :wait(3000)
}

fn problem_in(line: Str) -> Problem? {
  _ = parse_step(line) catch problem { return problem }
  none
}

test problem_in {
  "jump"                      => :unknown_step
  "put hall"                  => :bad_update
  "put hall -1"               => :bad_update
  `put hall "`                => :bad_update
  "put h*ll 4"                => :bad_name
  "get"                       => :bad_name
  "get hall dock"             => :bad_name
  "get from C"                => :bad_name
  "get hall FROM C"           => :bad_name
  "get h*ll from C"           => :bad_name
  "get hall from"             => :bad_server
  "get hall from leader"      => :bad_server
  "get hall from all"         => :bad_server
  "get hall from C D"         => :bad_server
  "crash"                     => :bad_targets
  "replace"                   => :bad_targets
  "split A F"                 => :bad_targets
  "heal A"                    => :unexpected_words
  "noise 101%"                => :bad_percent
  "elect leader"              => :bad_server
  "wait 3"                    => :bad_time
  "wait 9223372036854775807s" => :bad_time
}

test "comments and blank lines are skipped, but count toward a mistake's line number" {
  expect parse("# a comment\r\n\r\nheal\r\n") == [:heal]
  expect parse("# a comment\n\nheal\nhael") fails ScriptError {
    line_number: 4,
    problem: :unknown_step,
  }
}
