// What it means for a routine to be a function's code. None of this is compiled.

part of link

pub spec fn Symbols.has_linked(self, function: Function, routine: Routine) -> Bool {
  routine.name == function.name
    and routine.parameter_count == function.parameters.size
    and is_layout_of(routine.layout, function)
    and routine.statements.size == function.statements.size
    and every index, statement in function.statements {
      span = routine.statements[index]
      span.line == statement.line
        and @translates(
          statement,
          routine.code[span.start..span.end],
          routine.layout,
          routine.statements,
        )
    }
}

// The parameters come first, in order, since that's where a call leaves its arguments.
spec fn is_layout_of(layout: Layout, function: Function) -> Bool {
  count = function.parameters.size
  layout.variables.size == count + function.locals.size
    and every index, placed in layout.variables {
      if index < count {
        placed.name == function.parameters[index] and placed.size == 1
      } else {
        local = function.locals[index - count]
        placed.name == local.name and placed.size == local.size
      }
    }
}

spec fn Symbols.translates(
  self,
  statement: Statement,
  ops: [Op],
  locals: Layout,
  statements: [Span],
) -> Bool {
  ops.size == statement.code.size and every index, instruction in statement.code {
    @stands_for(ops[index], instruction, locals, statements)
  }
}

spec fn Symbols.stands_for(
  self,
  op: Op,
  instruction: Instruction,
  locals: Layout,
  statements: [Span],
) -> Bool {
  match (instruction, op) {
    (:load(name), :load(slot)) | (:store(name), :store(slot)) => locals.find(name)?.slot == slot
    (:load(name), :load_global(slot)) | (:store(name), :store_global(slot)) =>
      @visible_global(name, locals)?.slot == slot
    (:address(name), :address(slot, size)) => is_at(locals.find(name), slot, size)
    (:address(name), :address_global(slot, size)) =>
      is_at(@visible_global(name, locals), slot, size)
    (:push(a), :push(b)) => a == b
    (:apply(a), :apply(b)) => a == b
    (:jump(index), :jump(to)) | (:jump_unless(index), :jump_unless(to)) =>
      statements.get(index)?.start == to
    (:call(name), :call(index, _)) => @functions.get(name)?.index == index
    (:drop, :drop) | (:offset, :offset) | (:read, :read) | (:write, :write) => true
    (:ret, :ret) | (:print, :print) => true
    else => false
  }
}

spec fn Symbols.visible_global(self, name: Str, locals: Layout) -> Placed? {
  if locals.find(name) is none { @globals.find(name) } else { none }
}

spec fn is_at(variable: Placed?, slot: Int, size: Int) -> Bool {
  variable is some(placed) and placed.slot == slot and placed.size == size
}
