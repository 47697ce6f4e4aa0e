import ./names { Name }
import ./stations { Kind, Registration, Station }

pub fn name(text: Str) -> Name { Name.read(text) else panic("a test's names are valid") }

pub fn station(text: Str, kind: Kind) -> Station {
  Frozen.of(Registration { name: name(text), kind })
}
