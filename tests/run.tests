import hotswap { InvalidCode, Machine, Stop, assemble }
import ./helpers { run_on, start }

test "a loop calls a recursive function" {
  var machine = start("""
    fn factorial(n)
      load n; jump_unless base
      load n; load n; push 1; subtract; call factorial; multiply; ret
      base: push 1; ret
    fn main()
      var i
      top: load i; push 4; less; jump_unless done
      load i; call factorial; print
      load i; push 1; add; store i
      jump top
      done: load i; ret
    """)

  expect run_on(edit machine) == [:printed(1), :printed(1), :printed(2), :printed(6), :finished(4)]
  expect machine.run() == :finished(4)
}

test "a run stops after the steps that it was given" {
  var machine = start("fn main()\npush 1; push 2; add; ret")
  expect machine.run(0) == :out_of_steps
  expect machine.run(3) == :out_of_steps
  expect machine.run(1) == :finished(3)
}

fn evaluate(code: Str) -> Stop {
  var machine = start("""
    global g[2]
    fn escape()
      var gone
      address gone; ret
    fn reuse(pointer)
      var other
      address other; drop; load pointer; read; ret
    fn forever()
      call forever; ret
    fn main()
      var a[3], b
      {code}; ret
    """)

  stop = machine.run()
  expect machine.run() == stop  // A fault has no effect, so it happens again.
  stop
}

test evaluate {
  "push -7; push 2; divide"                       => :finished(-3)
  "push -7; push 2; remainder"                    => :finished(-1)
  "push -9223372036854775808; push -1; remainder" => :finished(0)
  "push -9223372036854775808; push -1; divide"    => :fault(:overflow)
  "push 9223372036854775807; push 1; add"         => :fault(:overflow)
  "push 1; push 0; divide"                        => :fault(:division_by_zero)
  "push 1; push 0; remainder"                     => :fault(:division_by_zero)
  "address a; push 2; offset; push 9; write; address a; push 2; offset; read" => :finished(9)
  "address g; push 1; offset; push -1; offset; push 9; write; load g" => :finished(9)
  "address a; address a; equal"                   => :finished(1)
  "address a; address b; equal"                   => :finished(0)
  "address b; drop; address a; push 3; offset"    => :fault(:out_of_bounds)
  "address g; push -1; offset"                    => :fault(:out_of_bounds)
  "address a; push 9223372036854775807; offset"   => :fault(:out_of_bounds)
  "address a; push 1; add"                        => :fault(:not_a_number)
  "address a"                                     => :fault(:not_a_number)
  "push 0; read"                                  => :fault(:not_a_pointer)
  "call escape; read"                             => :fault(:dangling_pointer)
  "push 0; call escape; call reuse; add"          => :fault(:dangling_pointer)
  "call forever"                                  => :fault(:stack_overflow)
}

test "a program needs a main that has no parameters and fits in memory" {
  expect start("") fails InvalidCode { flaw: :unknown_function("main"), .. }
  expect start("fn main(a)\nload a; ret") fails InvalidCode { flaw: :wrong_parameter_count(0), .. }

  program = assemble("global g[5]\nfn main()\nvar a[4]\nload a; ret")
  expect Machine(program, 10) succeeds
  expect Machine(program, 9) fails InvalidCode { flaw: :exceeds_max_words(9), .. }
}
