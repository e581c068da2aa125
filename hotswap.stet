// Swaps a corrected function into a paused simulated program, and carries its active frames across
// or explains why it can't.

pub module

import ./src/assembler
import ./src/code

// Code, and the descriptions of its statements and variables.
pub type Program = code.Program
pub type Function = code.Function
pub type Variable = code.Variable
pub type WordCount = code.WordCount
pub type Statement = code.Statement
pub type Instruction = code.Instruction
pub type Operator = code.Operator

pub type SyntaxError = assembler.SyntaxError

// Reads a whole program from text that has one statement on each line.
pub fn assemble(source: Str) -> Program fails assembler.SyntaxError { assembler.assemble(source) }

// Reads one function, such as the new code for a swap.
pub fn assemble_function(source: Str) -> Function fails assembler.SyntaxError {
  assembler.assemble_function(source)
}
