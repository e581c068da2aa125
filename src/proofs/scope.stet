// Terms and lemmas for the proof that no frame can read a name that has just changed scope.

part of machine

spec fn Machine.are_rescoped_reads(self, plan: Plan, reads: Reads) -> Bool {
  every depth in plan.depths {
    every name: Text {
      @misreads(plan, depth, name) == @is_listed_for(plan, depth, reads, name)
    }
  }
}

proof fn additions_keep_scopes(before: Routine, after: Routine, symbols: Symbols) {
  require only_adds_statements(before, after),
    symbols.uses_no_hidden_global(after.code, after.layout)
  require every variable in before.layout.variables { after.layout.find(variable.name) is not none }
  claim every name: Text { not is_rescoped(name, before, after, symbols.globals) }

  prove every op in before.code {
    if op is :load_global(_) | :store_global(_) | :address_global(_, _) { after.code.has(op) }
  } by {
    if before.code.find(op) is some(address) { additions_keep_globals(before, after, address) }
  }
}

proof fn Machine.leaves_safe_names(self, before: Machine, plan: Plan, function: Function) {
  require @has_swapped(before, plan),
    before.symbols.functions.get(function.name)?.index == plan.index
  claim @has_safe_names(before, function)
}
