import ./code { Variable }

// Each letter is a variable, with a word for each time that the letter is repeated.
fn layout_of(letters: Str) -> Layout {
  var layout = Layout.empty()
  for run in letters.bytes.chunks_by(letter => letter) {
    _ = layout.add(Variable { name: "{Char(run[0])}", size: run.size })
  }

  layout
}

// Relocates frames in a memory that holds the numbers from 1 to 8, and returns its new digits.
fn relocated(before: Str, after: Str, bases: List<Size>) -> Text {
  relocation = Relocation(layout_of(before), layout_of(after), bases, spare_key: 1)
  var memory = List.filled_by(8, address => Cell { word: :number(address + 1) })
  expect not relocation.apply(edit memory)
  for address in 0..8 {
    moved = relocation.new_address(address)
    expect moved == memory.find(Cell { word: :number(address + 1) })
  }

  memory.map(cell => if cell.word is :number(n) { "{n}" } else { "*" }).join("")
}

test relocated {
  "ab", "ab", [1, 4]     => "12345678"
  "ab", "ba", [1, 4]     => "13246578"
  "ab", "bxaa", [1, 4]   => "130204605078"
  "ab", "ax", [0, 6]     => "10345670"
  "aab", "b", [0, 3]     => "3678"
  "ab", "", [1, 3, 6]    => "16"
  "", "x", [2, 2, 8]     => "12003456780"
  "ab", "x", []          => "12345678"
  "aaab", "ab", [0, 4]   => "1458"
  "aaab", "abbb", [1]    => "12500678"
  "baaa", "baax", [0, 4] => "12305670"
}

test "pointers follow their targets, and one that dangles stays as it is" {
  var memory: List<Cell> = [
    Cell { word: :pointer(2, 7) },           // A global, which points at b.
    Cell { word: :pointer(3, 9), lock: 6 },  // a, which points into the next frame.
    Cell { word: :pointer(2, 5), lock: 7 },  // b, whose target is long gone.
    Cell { word: :pointer(1, 6), lock: 9 },
  ]

  expect not Relocation(layout_of("ab"), layout_of("bba"), [1], spare_key: 10).apply(edit memory)
  expect memory == [
    Cell { word: :pointer(1, 7) },
    Cell { word: :pointer(2, 5), lock: 7 },
    Cell { lock: 7 },
    Cell { word: :pointer(4, 9), lock: 6 },
    Cell { word: :pointer(3, 6), lock: 9 },
  ]
}

test "a pointer to a lost word dangles, even if the rest of its array moves to that address" {
  var memory: List<Cell> = [
    Cell { word: :pointer(2, 7) },
    Cell { word: :pointer(3, 7) },
    Cell { lock: 7 },
    Cell { lock: 7 },
  ]

  expect Relocation(layout_of("aa"), layout_of("xa"), [2], spare_key: 8).apply(edit memory)
  expect memory
    == [Cell { word: :pointer(3, 7) }, Cell { word: :pointer(3, 8) }, Cell {}, Cell { lock: 7 }]
}
