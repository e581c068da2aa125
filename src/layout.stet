// Where each variable is, in a frame or among the globals.

import ./code { Variable, WordCount }

// A slot is a word's distance from the start of its frame.
pub data Placed { name: Text, slot: Size, size: WordCount }

// The variables are in the order that they were declared, with no gaps between them.
pub type Layout {
  pub readonly variables: List<Placed> = [],
  pub readonly size: Size = 0,
  indexes: Map<Text, Size> = Map(),
}
  claim every j, later in @variables {
    later.slot + later.size <= @size
      and every i in 0..j { @variables[i].slot + @variables[i].size <= later.slot }
  }

  claim (@variables.first()?.slot else @size) == 0
  claim every index, variable in @variables {
    variable.slot + variable.size == (@variables.get(index + 1)?.slot else @size)
  }

  claim every index, variable in @variables { @indexes.get(variable.name) == index }
  claim every name, index in @indexes { index < @variables.size and @variables[index].name == name }

Layout is Equal

pub fn Layout.empty() -> Layout { Layout {} }

// Puts a variable after the others. Returns false if its name is taken.
pub fn Layout.add(edit self, variable: Variable) -> Bool {
  if @indexes.has(variable.name) { return false }
  @indexes[variable.name] = @variables.size
  @variables.push(Placed { name: variable.name, slot: @size, size: variable.size })
  @size += variable.size
  true
}

pub fn Layout.find(self, name: Str) -> read Placed? {
  claim if result is some(found) {
    found.name == name and @variables.has(found)
  } else {
    every variable in @variables { variable.name != name }
  }

  @variables[try @indexes.get(name)]
}

pub fn Layout.index_of(self, name: Str) -> Size? {
  claim if result is some(index) { index < @variables.size and @find(name) == @variables[index] }

  @indexes.get(name)
}

// The variable that has this slot among its words.
pub spec fn Layout.owner(self, slot: Int) -> Placed? {
  opaque

  claim (result is not none) == (0 <= slot < @size) by {
    prove every i in 0..@variables.size {
      if 0 <= slot < @variables[i].slot + @variables[i].size {
        any each in @variables { each.has(slot) }
      }
    }
  }

  claim if result is some(variable) { @variables.has(variable) and variable.has(slot) }
  claim every variable in @variables {
    if variable.has(slot) { result == variable }
  }

  @variables.first_where(variable => variable.has(slot))
}

pub spec fn Placed.has(self, slot: Int) -> Bool { @slot <= slot < @slot + @size }

pub fn Layout.name_at(self, slot: Size) -> Str {
  claim @owner(slot) is some(variable) and result == variable.name

  @variables[@index_at(slot)].name
}

// Returns the index of the variable that has this slot among its words.
pub fn Layout.index_at(self, slot: Size) -> Size {
  require slot < @size
  claim @variables.get(result) is some(owner) and owner.slot <= slot < owner.slot + owner.size

  @variables.partition_point(variable => variable.slot <= slot) - 1
}
