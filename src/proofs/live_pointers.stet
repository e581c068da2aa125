// Terms and lemmas for the proof that the search finds the live pointers, and no others.

part of machine

spec fn Machine.are_lost_targets(self, plan: Plan, depth: Int, reasons: [Reason]) -> Bool {
  not reasons.is_empty() and every reason in reasons {
    reason is :loses_target(name, _, index) and @is_loss(plan, depth, name, index)
  }
}

// Whether each pointer below `end` is found, or else can only be read through its lock.
spec fn Machine.has_grouped(
  self,
  plan: Plan,
  end: Int,
  found: [Size],
  behind_lock: Map<Int, List<Size>>,
) -> Bool {
  (every lock, holders in behind_lock {
    lock != unlocked and every holder in holders {
      @carries_pointer(plan, holder) and @memory.get(holder)?.lock == lock
    }
  })
    and every holder, cell in @memory {
      if holder < end and @carries_pointer(plan, holder) and not found.has(holder) {
        not @is_read_directly(plan, holder)
          and (cell.lock == unlocked
            or (behind_lock.get(cell.lock) is some(holders) and holders.has(holder)))
      }
    }
}

proof fn Machine.chain_starts(self, plan: Plan, holder: Int) {
  require @carries_pointer(plan, holder), @is_read_directly(plan, holder)
  claim @is_live(plan, holder)

  prove @is_chain(plan, Chain { holders: [holder] }, holder)
}

proof fn Machine.chain_goes_on(self, plan: Plan, holder: Int) {
  require @is_live(plan, holder)
  claim every next in 0..@memory.size {
    if @carries_pointer(plan, next) and @opens(holder, next) { @is_live(plan, next) }
  } by {
    prove every chain: Chain {
      if @is_chain(plan, chain, holder) { @is_live(plan, next) }
    } by {
      prove @is_chain(plan, Chain { holders: chain.holders + [next] }, next)
    }
  }
}

proof fn Machine.chains_stay_in(self, live: [Size], plan: Plan) {
  require every next in 0..@memory.size {
    is_reached = @is_read_directly(plan, next) or any holder in live { @opens(holder, next) }
    if @carries_pointer(plan, next) and is_reached { live.has(next) }
  }

  claim every last in 0..@memory.size {
    if @is_live(plan, last) { live.has(last) }
  } by {
    prove every chain: Chain {
      if @is_chain(plan, chain, last) { live.has(last) }
    } by {
      prove every i in 0..chain.holders.size {
        any holder in live { holder == chain.holders[i] }
      }
    }
  }
}

spec fn Machine.is_lost(self, plan: Plan, address: Int) -> Bool {
  any depth in 0..@frames.size { @is_lost_from(plan, depth, address) }
}

// In the frames that stay, the relocation leaves out just the words that are lost.
proof fn Machine.relocation_loses_word(self, plan: Plan, address: Int) {
  require @is_planned(plan), 0 <= address < @start_of(plan.frame_count)
  claim @is_lost(plan, address) == (plan.relocation.destination(address) is none)
  claim if plan.relocation.destination(address) is none {
    any depth in plan.depths {
      @is_in_frame(depth, address) and @owner(depth, address) is not none
    }
  }

  @frames_are_in_order()
  prove every depth in 0..@frames.size {
    if @is_lost_from(plan, depth, address) { plan.relocation.destination(address) is none }
  } by {
    if @owner(depth, address) is some(variable) {
      @relocates_if_declared(plan, depth, variable, address)
    }
  }

  if plan.relocation.destination(address) is none {
    index = plan.relocation.bases.partition_point(base => base <= address) - 1
    depth = plan.depths[index]
    if @owner(depth, address) is some(variable) {
      @relocates_if_declared(plan, depth, variable, address)
    }
  }
}

proof fn Machine.relocates_if_declared(
  self,
  plan: Plan,
  depth: Int,
  variable: Placed,
  address: Int,
) {
  require @is_planned(plan),
    depth < plan.frame_count,
    @frames.get(depth)?.routine == plan.index,
    @owner(depth, address) == variable
  claim (plan.relocation.destination(address) is none) == @is_lost_from(plan, depth, address)

  index = count_below(plan.depths, depth)
  prove plan.depths.get(index) == depth
  if plan.routine.layout.find(variable.name) is some(successor) {
    plan.relocation.moves_variable(index, variable, successor, address)
  } else {
    plan.relocation.loses_removed_word(index, variable, address)
  }
}

proof fn Machine.relocation_loses_just_those(self, plan: Plan) {
  require @is_planned(plan)
  claim every address in 0..@memory.size {
    if address >= @start_of(plan.frame_count) {
      @is_removed(plan, address)
    } else {
      @is_lost(plan, address) == (plan.relocation.destination(address) is none)
    }
  } by {
    if address >= @start_of(plan.frame_count) {
      @drops_word(plan, plan.frame_count, address)
    } else {
      @relocation_loses_word(plan, address)
    }
  }
}

proof fn Machine.drops_word(self, plan: Plan, depth: Int, address: Int) {
  require plan.drops(depth), @start_of(depth) <= address < @memory.size
  claim @is_removed(plan, address)
  decreases @frames.size - depth

  if address >= @start_of(depth + 1) { @drops_word(plan, depth + 1, address) }
}
