// Lemmas for the proof that `may_read` follows every path, and no others.

part of liveness

proof fn path_starts(code: [Op], from: Int, variable: Placed) {
  claim survives(code, from, from, variable)

  prove is_path(Path { addresses: [from] }, code, from, from, variable)
}

proof fn path_goes_on(code: [Op], from: Int, address: Int, variable: Placed) {
  require survives(code, from, address, variable)
  claim every next: Int {
    if leads_to(code, address, next, variable) { survives(code, from, next, variable) }
  } by {
    prove every path: Path {
      if is_path(path, code, from, address, variable) { survives(code, from, next, variable) }
    } by {
      prove is_path(Path { addresses: path.addresses + [next] }, code, from, next, variable)
    }
  }
}
