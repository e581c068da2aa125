// Code for the machine, with the descriptions of its statements and variables. This is plain data,
// which a compiler can build directly. Nothing here has been checked yet.

// A run starts by calling the function named "main", which has no parameters.
pub data Program { globals: List<Variable> = [], functions: List<Function> }

// Each parameter is a variable of one word. A parameter or a local hides a global of its name.
pub data Function {
  name: Text,
  parameters: List<Text> = [],
  locals: List<Variable> = [],
  statements: List<Statement>,
}

// A number of words of memory, which is limited by the machine's 32-bit addresses.
pub type WordCount = Int where 1 <= it <= 0xffff_ffff

// One word or an array of them, each of which starts as 0.
pub data Variable { name: Text, size: WordCount = 1 }

// A statement starts and ends with no operands on the stack. Its line is only used in reports.
pub data Statement { line: Int, code: List<Instruction> }

pub type Operator = add | subtract | multiply | divide | remainder | equal | less

// A jump names a statement by its index in the function.
pub type Instruction =
  | push(Int)
  | drop
  | apply(Operator)  // Pops the right operand and then the left, and pushes the result.
  | load(Text)       // Pushes a variable's first word.
  | store(Text)      // Pops a value into a variable's first word.
  | address(Text)    // Pushes a pointer to a variable's first word.
  | offset           // Pops a count and a pointer, and pushes the pointer moved by that count.
  | read             // Pops a pointer, and pushes the word that it points at.
  | write            // Pops a value and a pointer, and stores the value there.
  | jump(Size)
  | jump_unless(Size)  // Pops a value, and jumps if it's 0.
  | call(Text)         // Pops the arguments, the last one first, and pushes the result.
  | ret                // Pops the function's result, and returns it.
  | print              // Pops a number, and pauses the machine to hand it over.
