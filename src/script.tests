const every_step = """
  # Every kind of line.
  set nodes 5
  set spares 2
  set batch 2
  set snapshot-every 6
  set seed 9

  order 7 19.99 Ada Quill,  #4 Elm Row
  at n2 erase 7
  at leader erase 8
  retire n3
  at n1 retire n7
  admit n6
  elect n1
  snapshot n2
  crash n3
  crash n3 at write 4
  interrupt n4 2
  revive n5
  destroy n3
  isolate n1 n2
  heal
  network loss 10 repeats 5 delay 3
  hold n1
  release
  recover
  wait 12
  settle
  report
  dump n1
  """

test "each kind of line is read" {
  script = parse(every_step)
  expect script.settings == Settings { members: 5, spares: 2, batch: 2, snapshot_every: 6 }
    and script.seed == 9
  expect script.steps == [
    :request(:order(19.99, Buyer { customer: CustomerId(7), details: "Ada Quill, #4 Elm Row" })),
    :request_at(1, :erase(CustomerId(7))),
    :request_at_leader(:erase(CustomerId(8))),
    :request(:retire(2)),
    :request_at(0, :retire(6)),
    :request(:admit(5)),
    :elect(0),
    :snapshot(1),
    :crash(2),
    :crash_at_write(2, 4),
    :interrupt(3, 2),
    :revive(4),
    :destroy(2),
    :isolate([0, 1]),
    :heal,
    :network(Conditions { loss: 10, repeats: 5, delay: 3 }),
    :hold(0),
    :release,
    :recover,
    :wait(12),
    :settle,
    :report,
    :dump(0),
  ]
}

fn problem_in(text: Str) -> Problem? {
  _ = parse(text) catch bad { return bad.problem }
  none
}

test problem_in {
  ""                                   => none
  "order 1 0 A"                        => none
  "explode"                            => :unknown_step
  "set speed 3"                        => :unknown_step
  "order 1 5.00"                       => :unknown_step
  "erase 1 Ada"                        => :unknown_step
  "promote n1"                         => :unknown_step
  "at n1"                              => :unknown_step
  "isolate"                            => :unknown_step
  "crash n3\nset nodes 2"              => :late_setting
  "set nodes 0"                        => :bad_members
  "set nodes 100"                      => :bad_members
  "set spares -1"                      => :bad_spares
  "set spares 96\ncrash n99"           => none
  "set spares 97"                      => :too_many
  "set spares 2\nset nodes 98"         => :too_many
  "set spares 1\ncrash n5"             => :bad_node
  "set seed -1"                        => :bad_seed
  "set batch 0"                        => :bad_count
  "crash n1 at write 0"                => :bad_count
  "wait 99999999999999999999"          => :bad_count
  "network loss 101 repeats 0 delay 1" => :bad_percent
  "crash n4"                           => :bad_node
  "crash n0"                           => :bad_node
  "erase -1"                           => :bad_customer
  "order 1 -5 A"                       => :bad_amount
  "order 1 1.005 A"                    => :bad_amount
  "order 1 92233720368547758.08 A"     => :bad_amount
}

expect parse("heal\n\n# note\nexplode") fails BadLine { number: 4, problem: :unknown_step }
expect parse("set nodes 98\nset spares 2\nelect n1") fails BadLine { number: 2, problem: :too_many }
