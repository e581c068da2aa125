// What a swap or a rewind should do to the plain machine, worked out from README.md's rules by
// brute force.

import hotswap { BlockedFrame, Function, Holder, Reason, Statement }
import ./helpers { Rewind }
import ./model { Call, Item, Model, variables_of }

pub fn swap(edit model: Model, function: Function) -> List<BlockedFrame> {
  change(edit model, function, none)
}

// Returns the frames that are in the way. If there are none, it makes the change.
pub fn change(edit model: Model, edited: Function?, rewind: Rewind?) -> List<BlockedFrame> {
  var after = copy model, reasons = List.filled(model.calls.size, List<Reason>())
  if edited is some(function) { after.functions[function.name] = function }
  if rewind is some(chosen) { go_back(edit after, chosen) }

  var placeless = Set<Int>(), words = after.word_count()
  for depth, call in copy after.calls {
    (old_function, function) = (model.function(call.function), copy after.function(call.function))
    is_swapped = edited?.name == call.function
    if is_swapped and rewind?.depth != depth {
      after.calls[depth] = resumed(call, old_function, function) catch reason {
        reasons[depth].push(reason)
        placeless.add(depth)
        call
      }
    }

    if not placeless.has(depth) {
      reasons[depth].append(missing_arguments(after.calls[depth], function))
      reasons[depth].append(scope_changes(model, after.calls[depth], old_function, function))
    }

    if not is_swapped { continue }
    growth = frame_size(function) - frame_size(old_function)
    words += growth
    if growth > 0 and words > model.max_words { reasons[depth].push(:exceeds_max_words) }
    reasons[depth].append(rebuild(edit after, depth, function).map(name => :variable_shrinks(name)))
  }

  for (holder, item) in live_items(after, placeless) {
    if item is :pointer(id, index)
        and model.locate(id, 0) is some(at)
        and not has_word(after, id, index) {
      edit list = reasons[at.frame else panic("it's a local")]
      if not list.any(reason => reason is :variable_shrinks(_)) {
        word = if after.storage.has(id) { Size.of(index) } else { none }
        list.push(:loses_target(at.variable, holder, word))
      }
    }
  }

  var blocked = List<BlockedFrame>()
  for depth, list in reasons {
    if list.is_empty() { continue }
    blocked.push(BlockedFrame { depth, line: model.frame(depth).line, reasons: list })
  }

  if blocked.is_empty() {
    model = after
    for id in model.storage.keys() { cut(edit model, id) }
  }

  blocked
}

// The size that the code gives this variable. Until it's cut, it may have more words than that.
fn declared_size(model: Model, id: Int) -> Int {
  at = model.locate(id, 0) else panic("it exists")
  depth = at.frame else return model.items(id).size
  variables = variables_of(model.function(model.calls[depth].function))
  variables.first_where(variable => variable.name == at.variable)?.size else panic("it's declared")
}

fn has_word(model: Model, id: Int, index: Int) -> Bool {
  model.storage.has(id) and index < declared_size(model, id)
}

// The words that a variable loses become those of one that's gone.
fn cut(edit model: Model, id: Int) {
  size = declared_size(model, id)
  if size == model.items(id).size { return }
  model.items(id).truncate(size)
  model.last_id += 1
  gone = model.last_id
  for holder in model.storage.keys() { redirect(edit model.items(holder), id, size, gone) }
  for edit call in model.calls { redirect(edit call.operands, id, size, gone) }
}

fn redirect(edit items: List<Item>, id: Int, size: Int, gone: Int) {
  for edit item in items {
    if item is :pointer(target, index) and target == id and index >= size {
      item = :pointer(gone, index)
    }
  }
}

fn go_back(edit model: Model, rewind: Rewind) {
  for dropped in model.calls.split_off(rewind.depth + 1) {
    for _, id in dropped.variables { _ = model.storage.swap_remove(id) }
  }

  call = model.calls[rewind.depth]
  statements = model.function(call.function).statements
  statement = statements.find_where(each => each.line == rewind.line) else panic("it has that line")
  model.calls[rewind.depth] = Call { ..call, statement, done: 0, operands: [] }
}

// The call is at its new place, and still has its old variables.
fn missing_arguments(call: Call, function: Function) -> List<Reason> {
  var reasons = List<Reason>()
  for name in unpassed(call, function) {
    var seen = Set<Int>()
    if is_read(function, call.statement, call.done, name, false, edit seen) {
      reasons.push(:missing_argument(name))
    }
  }

  reasons
}

// The call is at its new place.
fn scope_changes(model: Model, call: Call, before: Function, after: Function) -> List<Reason> {
  var reasons = List<Reason>()
  if (call.statement, call.done) == (0, 0) { return reasons }
  for name, id in model.globals {
    old_local = variables_of(before).first_where(variable => variable.name == name)
    local = variables_of(after).first_where(variable => variable.name == name)
    if (old_local is none) == (local is none) or after.parameters.has(name) { continue }
    if not mentions(before, name) or not mentions(after, name) { continue }

    var seen = Set<Int>()
    is_array = (local?.size else model.items(id).size) > 1
    if is_read(after, call.statement, call.done, name, is_array, edit seen) {
      reasons.push(:changes_scope(name))
    }
  }

  reasons
}

fn mentions(function: Function, name: Str) -> Bool {
  function.statements.any(statement => statement.code.any(instruction => {
    instruction is :load(used) | :store(used) | :address(used) and used == name
  }))
}

fn unpassed(call: Call, function: Function) -> List<Text> {
  function.parameters.filter(name => not call.variables.has(name) or call.unpassed.has(name))
}

fn frame_size(function: Function) -> Int { variables_of(function).sum(variable => variable.size) }

// Gives a call the new function's variables, and returns the names of those that would lose more
// than zeros. They keep all of their words for now.
fn rebuild(edit model: Model, depth: Size, function: Function) -> List<Text> {
  var variables = Map<Text, Int>(), shrunk = List<Text>()
  for name, id in copy model.calls[depth].variables {
    if variables_of(function).first_where(variable => variable.name == name) is some(kept) {
      model.items(id).grow_to(kept.size, :number(0))
      if model.items(id)[kept.size..].any(item => item != :number(0)) { shrunk.push(name) }
      variables[name] = id
    } else {
      _ = model.storage.swap_remove(id)
    }
  }

  model.calls[depth].unpassed = unpassed(model.calls[depth], function)
  model.calls[depth].variables = Map.of(variables_of(function), variable => {
    (variable.name, variables.get(variable.name) else model.create(variable.size))
  })

  shrunk
}

fn resumed(call: Call, before: Function, after: Function) -> Call fails Reason {
  (olds, news) = (spellings(before), spellings(after))
  partners = List.filled_by(olds.size, index => partner_of(index, olds, news))
  moves_something = any index, new in news {
    not partners.has(index)
      and any other, partner in partners { partner is none and olds[other] == new }
  }

  own = olds[call.statement]
  has_twin = olds.count(other => other == own) > 1 or news.count(other => other == own) > 1
  if moves_something and has_twin { fail Reason.no_matching_statement }

  if first_new_above(call, partners, before, after) is some(first) {
    return Call { ..call, statement: first }
  }

  statement = partners[call.statement] else {
    start = if call.statement == 0 {
      0
    } else {
      (partners[call.statement - 1] else fail Reason.no_matching_statement) + 1
    }

    end = partners[call.statement..].filter_map(partner => partner).first() else news.size
    entries = jump_targets(after).filter(target => start <= target < end)
    enters_at_start = entries.size > 0 and entries.all(target => target == start)
    if start == end or (jump_targets(before).has(call.statement) and not enters_at_start) {
      fail Reason.no_matching_statement
    }

    if not comes_the_same_way(call.statement, start, partners, before, after) {
      fail Reason.no_matching_statement
    }

    moved_away = any index, new in news { new == olds[call.statement] and not partners.has(index) }
    moved_here = any index, partner in partners { partner is none and olds[index] == news[start] }
    if news[start] != olds[call.statement] and (moved_away or moved_here) {
      fail Reason.no_matching_statement
    }

    start
  }

  done = olds[call.statement][..call.done]
  if news[statement] == done { return Call { ..call, statement: statement + 1, done: 0 } }
  if news[statement].first_items(done.size) == done { return Call { ..call, statement } }
  if done.any(word => ["store", "write", "call", "print"].any(effect => word.starts_with(effect))) {
    fail Reason.past_the_change
  }

  Call { ..call, statement, done: 0, operands: [] }
}

// The first of the new statements just above a call's own, if every way there now leads to it.
fn first_new_above(call: Call, partners: [Int?], before: Function, after: Function) -> Int? {
  (olds, news, own) = (spellings(before), spellings(after), call.statement)
  first = if own == 0 { 0 } else { (try partners[own - 1]) + 1 }
  added = news[first..try partners[own]]
  has_moved = any index, partner in partners { partner is none and added.has(olds[index]) }
  if call.done > 0 or added.is_empty() or has_moved { return none }

  var ways = Int(own == 0 or not olds[own - 1].any(word => word == "ret" or word == "jump"))
  for index, statement in before.statements {
    for nth, target in targets_in(statement) {
      if target != own { continue }
      if targets_in(after.statements[try partners[index]])[nth] != first { return none }
      ways += 1
    }
  }

  if ways > 0 { first } else { none }
}

// Whether there's a way into the old statement, and all the jumps to it now go to the new one.
fn comes_the_same_way(
  from: Int,
  to: Int,
  partners: [Int?],
  before: Function,
  after: Function,
) -> Bool {
  var ways = Int(from == 0 or before.statements[from - 1].code.last() is not some(:ret | :jump(_)))
  for index, statement in before.statements {
    for nth, target in targets_in(statement) {
      if index == from or target != from { continue }
      partner = partners[index] else return false
      if targets_in(after.statements[partner])[nth] != to { return false }
      ways += 1
    }
  }

  ways > 0
}

// Writes out each statement's instructions, without jump targets, and with locals marked.
pub fn spellings(function: Function) -> List<List<Text>> {
  locals = variables_of(function).map(variable => variable.name)
  function.statements.map(statement => statement.code.map(instruction => match instruction {
    :jump(_) => "jump"
    :jump_unless(_) => "jump_unless"
    :load(name) | :store(name) | :address(name) if locals.has(name) => "{instruction} local"
    else => "{instruction}"
  }))
}

fn jump_targets(function: Function) -> List<Int> { function.statements.flat_map(targets_in) }

fn targets_in(statement: Statement) -> List<Int> {
  statement.code.filter_map(instruction => {
    if instruction is :jump(target) | :jump_unless(target) { some(Int(target)) } else { none }
  })
}

// Two statements are partners if forbidding their pair shortens the longest common subsequence.
fn partner_of(index: Int, olds: [List<Text>], news: [List<Text>]) -> Int? {
  for other in 0..news.size {
    if olds[index] != news[other] { continue }
    if longest(olds, news, (index, other)) < longest(olds, news, none) { return other }
  }

  none
}

fn longest(olds: [List<Text>], news: [List<Text>], forbidden: (Int, Int)?) -> Int {
  var lengths = List.filled(olds.size + 1, List.filled(news.size + 1, 0))
  for i in 0..olds.size {
    for j in 0..news.size {
      pairs = Int(olds[i] == news[j] and forbidden != (i, j))
      lengths[i + 1][j + 1] = max(lengths[i][j] + pairs, max(lengths[i][j + 1], lengths[i + 1][j]))
    }
  }

  lengths[olds.size][news.size]
}

// Returns every word that the program could read, and where it is.
fn live_items(model: Model, placeless: Set<Int>) -> List<(Holder, Item)> {
  var found = List<(Holder, Item)>(), ids = model.globals.values()
  for depth, call in model.calls {
    if placeless.has(depth) { continue }
    for item in call.operands { found.push((:operand(depth), item)) }
    for name, id in call.variables {
      var seen = Set<Int>()
      function = model.function(call.function)
      is_array = declared_size(model, id) > 1
      if is_read(function, call.statement, call.done, name, is_array, edit seen) { ids.push(id) }
    }
  }

  var next = 0
  loop {
    for (_, item) in found {
      if item is :pointer(id, _) and model.storage.has(id) { ids.push_unique(id) }
    }

    if next == ids.size { return found }
    for id in ids[next..] {
      for index, item in model.items(id) {
        found.push((:variable(model.locate(id, index) else panic("it exists")), item))
      }
    }

    next = ids.size
  }
}

fn is_read(
  function: Function,
  statement: Int,
  done: Int,
  name: Text,
  is_array: Bool,
  edit seen: Set<Int>,
) -> Bool {
  if done == 0 and not seen.add(statement) { return false }
  for instruction in function.statements[statement].code[done..] {
    if instruction == :load(name) or instruction == :address(name) { return true }
    if instruction == :ret or (instruction == :store(name) and not is_array) { return false }
    if instruction is :jump(target) | :jump_unless(target) {
      if is_read(function, target, 0, name, is_array, edit seen) { return true }
      if instruction is :jump(_) { return false }
    }
  }

  is_read(function, statement + 1, 0, name, is_array, edit seen)
}
