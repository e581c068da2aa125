import ./helpers { refusal_of, run_on, start }

test "a frame in a deleted branch isn't sent into the next branch" {
  var machine = start("""
    fn work()
      push 0; print
      push 0; ret
    fn main()
      var action
      load action; jump_unless save
      jump erase
      save: call work; drop
      push 1; ret
      erase: call work; drop
      push 2; ret
    """)

  expect machine.run() == :printed(0)
  erase = each("call work; drop", "call work; print")
  expect refusal_of(edit machine, "fn main()\njump erase\nerase: {erase}\npush 2; ret") == """
    can't swap main:
      frame 0, line 8: no new statement matches the one that it's in
    """

  expect run_on(edit machine) == [:finished(1)]
}
