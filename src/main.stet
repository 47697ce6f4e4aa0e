// The commands come once the rules that they apply are in place.
fn main() {}
