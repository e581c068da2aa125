// Terms and lemmas for the proof that the answers about later reads are right.

part of machine

spec fn Machine.agrees_with(self, cache: ReadCache, plan: Plan) -> Bool {
  (every routine, flow in cache.flows {
    @future_of(plan, routine) is some(future) and flow.is_of(future.code)
  })
    and every key, mask in cache.masks {
      @future_of(plan, key.from.routine) is some(future)
        and if key.group.is_global {
          marks_group(
            mask,
            on_globals(future.code),
            key.from.next,
            @symbols.globals,
            key.group.number,
          )
        } else {
          marks_group(mask, future.code, key.from.next, future.layout, key.group.number)
        }
    }
}

spec fn marks_group(mask: u64, code: [Op], next: Int, layout: Layout, group: Size) -> Bool {
  group * group_size <= layout.variables.size
    and marks_later_reads(mask, code, next, group_of(layout.variables, group))
}

spec fn lists_read(reads: Reads, from: Position, name: Str) -> Bool {
  reads.get(from) is some(names) and names.has(name)
}

// Whether this name is listed for the position that this frame goes on from.
spec fn Machine.is_listed_for(self, plan: Plan, depth: Int, reads: Reads, name: Str) -> Bool {
  frame = @frames.get(depth) else return false
  place = plan.place_of(depth, frame) else return false
  lists_read(reads, Position { routine: frame.routine, next: place.next }, name)
}
