// The systems that entries are copied through, in order.
import ./difference { Side }

pub type SystemName = Text where 1 <= it.size <= 64 and it.bytes.all(byte => is_name_byte(byte))

fn is_name_byte(byte: u8) -> Bool {
  byte.is_letter() or byte.is_digit() or byte is '-' | '_' | '.'
}

pub type Chain { systems: List<SystemName> }

// Reads two or more different names, with commas between them.
pub fn parse(text: Str) -> Chain? {
  var systems = List<SystemName>()
  for word in text.split(',') {
    name = try SystemName.of(word)
    if systems.has(name) { return none }
    systems.push(name)
  }

  if systems.size >= 2 { Chain { systems } } else { none }
}

pub fn Chain.has(self, name: Str) -> Bool { @systems.any(system => system == name) }

// Two neighbors in the chain.
pub data Link { upstream: SystemName, downstream: SystemName }

pub fn Link.text(self) -> Text { "{@upstream}>{@downstream}" }

pub fn Link.system_at(self, side: Side) -> Str {
  match side {
    :upstream => @upstream
    :downstream => @downstream
  }
}

pub fn Chain.links(self) -> List<Link> {
  claim result.size == @systems.size - 1
  claim every at, link in result {
    link.upstream == @systems[at] and link.downstream == @systems[at + 1]
  }

  List.filled_by(@systems.size - 1, at => Link {
    upstream: @systems[at],
    downstream: @systems[at + 1],
  })
}

expect parse("a,b,c") is some(chain) and chain.links().map(link => link.text()) == ["a>b", "b>c"]
expect parse("branch,core-2") is some(chain) and chain.has("core-2") and not chain.has("core")
expect parse(each("", "core", "core,", "core,core", "branch,core,branch", "a b,core")) is none
