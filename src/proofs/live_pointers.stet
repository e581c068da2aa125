// Terms and lemmas for the proof that the search finds the live pointers, and no others.

part of machine

spec fn are_lost_targets(reasons: [Reason]) -> Bool {
  not reasons.is_empty() and every reason in reasons { reason is :loses_target(_, _) }
}

spec fn Machine.agrees_with(self, cache: ReadCache, plan: Plan) -> Bool {
  every (routine, next, group), mask in cache.masks {
    @future_of(plan, routine) is some(future)
      and group * group_size <= future.layout.variables.size
      and marks_later_reads(mask, future.code, next, group_of(future.layout.variables, group))
  }
}

// Whether each pointer below `end` is found, or else can only be read through its lock.
spec fn Machine.has_grouped(
  self,
  plan: Plan,
  end: Int,
  found: [Size],
  behind_lock: Map<Int, List<Size>>,
) -> Bool {
  (every lock, holders in behind_lock {
    lock != unlocked and every holder in holders {
      @carries_pointer(plan, holder) and @memory.get(holder)?.lock == lock
    }
  })
    and every holder, cell in @memory {
      if holder < end and @carries_pointer(plan, holder) and not found.has(holder) {
        not @is_read_directly(plan, holder)
          and (cell.lock == unlocked
            or (behind_lock.get(cell.lock) is some(holders) and holders.has(holder)))
      }
    }
}

proof fn Machine.chain_starts(self, plan: Plan, holder: Int) {
  require @carries_pointer(plan, holder), @is_read_directly(plan, holder)
  claim @is_live(plan, holder)

  prove @is_chain(plan, Chain { holders: [holder] }, holder)
}

proof fn Machine.chain_goes_on(self, plan: Plan, holder: Int) {
  require @is_live(plan, holder)
  claim every next in 0..@memory.size {
    if @carries_pointer(plan, next) and @opens(holder, next) { @is_live(plan, next) }
  } by {
    prove every chain: Chain {
      if @is_chain(plan, chain, holder) { @is_live(plan, next) }
    } by {
      prove @is_chain(plan, Chain { holders: chain.holders + [next] }, next)
    }
  }
}

proof fn Machine.chains_stay_in(self, live: [Size], plan: Plan) {
  require every next in 0..@memory.size {
    is_reached = @is_read_directly(plan, next) or any holder in live { @opens(holder, next) }
    if @carries_pointer(plan, next) and is_reached { live.has(next) }
  }

  claim every last in 0..@memory.size {
    if @is_live(plan, last) { live.has(last) }
  } by {
    prove every chain: Chain {
      if @is_chain(plan, chain, last) { live.has(last) }
    } by {
      prove every i in 0..chain.holders.size {
        any holder in live { holder == chain.holders[i] }
      }
    }
  }
}

// The words that the relocation leaves out are those of the variables that the edit removes.
proof fn Machine.removes_just_those(self, plan: Plan) {
  require @suits(plan)
  claim every address in 0..@memory.size {
    (plan.relocation.destination(address) is none) == @is_removed(plan, address)
  } by {
    @removes_word(plan, address)
  }
}

proof fn Machine.removes_word(self, plan: Plan, address: Int) {
  require @suits(plan), 0 <= address < @memory.size
  claim (plan.relocation.destination(address) is none) == @is_removed(plan, address)

  prove every depth in 0..@frames.size {
    if @is_removed_from(plan, depth, address) { plan.relocation.destination(address) is none }
  } by {
    if @owner(depth, address) is some(variable) {
      @relocates_if_declared(plan, depth, variable, address)
    }
  }

  if plan.relocation.destination(address) is none {
    index = plan.relocation.bases.partition_point(base => base <= address) - 1
    depth = plan.depths[index]
    if @owner(depth, address) is some(variable) {
      @relocates_if_declared(plan, depth, variable, address)
    }
  }
}

proof fn Machine.relocates_if_declared(
  self,
  plan: Plan,
  depth: Int,
  variable: Placed,
  address: Int,
) {
  require @suits(plan),
    @frames.get(depth)?.routine == plan.index,
    @owner(depth, address) == variable
  claim (plan.relocation.destination(address) is none)
    == (plan.routine.layout.find(variable.name) is none)

  index = count_below(plan.depths, depth)
  prove plan.depths.get(index) == depth
  if plan.routine.layout.find(variable.name) is some(successor) {
    // Without this step, the proof takes a long search.
    prove not shrinks(variable.name, @routines[plan.index].layout, plan.routine.layout)
    plan.relocation.moves_variable(index, variable, successor, address)
  } else {
    plan.relocation.drops_variable(index, variable, address)
  }
}
