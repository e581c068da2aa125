// Swaps a corrected function into a paused simulated program, and carries its active frames across
// or explains why it can't. A frame can also be rewound to a line of its function.

pub module

import ./src/assembler
import ./src/code
import ./src/link
import ./src/machine
import ./src/refusal

// Code, and the descriptions of its statements and variables.
pub type Program = code.Program
pub type Function = code.Function
pub type Variable = code.Variable
pub type WordCount = code.WordCount
pub type Statement = code.Statement
pub type Instruction = code.Instruction
pub type Operator = code.Operator

// The machine, and why it stops.
pub type Machine = machine.Machine
pub type Stop = machine.Stop
pub type Fault = machine.Fault

// What a paused machine shows of itself.
pub type FrameView = machine.FrameView
pub type Value = machine.Value
pub type Location = machine.Location

// Why a swap or a rewind is refused.
pub type Refusal = refusal.Refusal
pub type Change = refusal.Change
pub type BlockedFrame = refusal.BlockedFrame
pub type Reason = refusal.Reason
pub type Holder = refusal.Holder

// What can be wrong with code.
pub type SyntaxError = assembler.SyntaxError
pub type InvalidCode = link.InvalidCode
pub type Flaw = link.Flaw

// What can be wrong with a request to rewind.
pub type InvalidRewind = machine.InvalidRewind

// Reads a whole program from text that has one statement on each line.
pub fn assemble(source: Str) -> Program fails SyntaxError { assembler.assemble(source) }

// Reads one function, such as the new code for a swap.
pub fn assemble_function(source: Str) -> Function fails SyntaxError {
  assembler.assemble_function(source)
}
