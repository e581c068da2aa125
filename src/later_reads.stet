// Answers whether a frame may read a name before storing to it, once a plan has been carried out.
// The rules for pointers, arguments and scopes all ask that. liveness.stet does the searching.

part of machine

// Where a frame goes on: a routine's index, and an address in the code that it will have.
type Position { routine: Size, next: Size }

// Which of some names may be read from each position. One that reads none of them is left out.
type Reads = Map<Position, List<Text>>

// The variables that one search is for, which are some of a routine's own or some of the globals.
type Group { is_global: Bool, number: Size }

// What searches have found, for just the positions that frames go on from.
type ReadCache {
  addresses: List<Set<Size>>,      // By a routine's index.
  flows: Map<Size, Flow> = Map(),  // By that too.
  masks: Map<MaskKey, u64> = Map(),
}

type MaskKey { from: Position, group: Group }

// Notes which of these names may be read from each of these addresses in a routine's future code.
fn Machine.add_reads(
  self,
  plan: Plan,
  routine: Size,
  addresses: Set<Size>,
  candidates: [Text],
  edit reads: Reads,
) {
  proved require every from, _ in reads { from.routine != routine }
  claim every from: Position {
    every name: Text {
      lists_read(reads, from, name)
        == if from.routine == routine {
          addresses.has(from.next)
            and candidates.has(name)
            and @reads_later(plan, routine, from.next, name)
        } else {
          lists_read(old reads, from, name)
        }
    }
  }

  claim every from, _ in reads { from.routine == routine or (old reads).has(from) }

  if addresses.is_empty() { return }
  var cache = @read_cache(plan)
  for next in addresses {
    invariant @agrees_with(cache, plan)
    invariant every at, _ in reads {
      if at.routine == routine {
        addresses.has(at.next) and not _rest.has(at.next)
      } else {
        (old reads).has(at)
      }
    }

    invariant every at: Position {
      at.routine == routine or reads.get(at) == (old reads).get(at)
    }

    invariant every done in addresses {
      _rest.has(done) or every name: Text {
        lists_read(reads, Position { routine, next: done }, name)
          == (candidates.has(name) and @reads_later(plan, routine, done, name))
      }
    }

    from = Position { routine, next }
    names = @read_among(plan, from, candidates, edit cache)
    if not names.is_empty() { reads[from] = names }
  }
}

// Returns the names that were noted for the position that this frame goes on from.
fn Machine.reads_of_frame(self, plan: Plan, depth: Size, reads: Reads) -> [Text] {
  require depth < @frames.size
  claim every name: Text { result.has(name) == @is_listed_for(plan, depth, reads, name) }

  if reads.is_empty() { return [] }
  frame = @frames[depth]
  place = plan.next_place(depth, frame) else return []
  reads.get(Position { routine: frame.routine, next: place.next }) else return []
}

fn Machine.read_cache(self, plan: Plan) -> ReadCache {
  claim @agrees_with(result, plan)

  var addresses = List.filled(@routines.size, Set<Size>())
  for depth, frame in @frames[..plan.frame_count] {
    if plan.next_place(depth, frame) is some(place) { addresses[frame.routine].add(place.next) }
  }

  ReadCache { addresses }
}

// Returns those of these names that a frame may read, if it goes on from this position.
fn Machine.read_among(
  self,
  plan: Plan,
  from: Position,
  candidates: [Text],
  edit cache: ReadCache,
) -> List<Text> {
  proved require @agrees_with(cache, plan)
  claim @agrees_with(cache, plan)
  claim every name: Text {
    result.has(name) == (candidates.has(name) and @reads_later(plan, from.routine, from.next, name))
  }

  var names = List<Text>()
  for index, name in candidates {
    invariant @agrees_with(cache, plan)
    invariant every each: Text {
      names.has(each)
        == (candidates[..index].has(each) and @reads_later(plan, from.routine, from.next, each))
    }

    if @may_read(plan, from, name, edit cache) { names.push(name) }
  }

  names
}

// Whether a frame that goes on from this position may read the variable that then has this name,
// which is its own or else a global.
fn Machine.may_read(self, plan: Plan, from: Position, name: Str, edit cache: ReadCache) -> Bool {
  require from.routine < @routines.size
  proved require @agrees_with(cache, plan)
  claim result == @reads_later(plan, from.routine, from.next, name)
  claim @agrees_with(cache, plan)

  future = @future_routine(from.routine, plan.index, plan.routine)
  own = future.layout.index_of(name)
  index = own else @symbols.globals.index_of(name) else panic("the new code has that name")
  (group, bit) = (Group { is_global: own is none, number: index / group_size }, index % group_size)
  key = MaskKey { from, group }
  if not cache.masks.has(key) { @search(plan, from.routine, group, edit cache) }

  mask = cache.masks.get(key) else panic("a frame goes on from there")
  spec variables = if group.is_global {
    @symbols.globals.variables
  } else {
    future.layout.variables
  }

  prove group_of(variables, group.number)[bit] == variables[index]
  is_set(mask, bit)
}

// Searches a routine's future code for one group, and keeps the answers for all of its frames.
fn Machine.search(self, plan: Plan, routine: Size, group: Group, edit cache: ReadCache) {
  require routine < @routines.size
  proved require @agrees_with(cache, plan)
  claim @agrees_with(cache, plan)

  future = @future_routine(routine, plan.index, plan.routine)
  flow = cache.flows.get_or_insert_by(routine, () => Flow(future.code))
  masks = if group.is_global {
    globals = group_of(@symbols.globals.variables, group.number)
    find_later_reads(globals_as_locals(future.code), flow, globals)
  } else {
    find_later_reads(future.code, flow, group_of(future.layout.variables, group.number))
  }

  for next in cache.addresses[routine] {
    invariant @agrees_with(cache, plan)

    cache.masks[MaskKey { from: Position { routine, next }, group }] = masks[next]
  }
}

// Puts the globals in the locals' place, so that a search of the locals will find their uses.
fn globals_as_locals(code: [Op]) -> List<Op> {
  claim result == on_globals(code)

  code.map(op => match op {
    :load_global(slot) => Op.load(slot)
    :store_global(slot) => :store(slot)
    :address_global(slot, size) => :address(slot, size)
    :load(_) | :address(_, _) => :push(0)
    :store(_) => :drop
    else => op
  })
}
