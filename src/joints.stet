// What's fastened to what. The first hull section is pressed into the putty, and is called the
// keel. Everything else hangs from it.
import server/store
import ./refusal { Refusal }

// `to` is none for the keel, and `depth` counts the joints between a part and the keel.
pub data Joint { to: Text?, depth: Size, by: Text }

pub type Joints { pub readonly all: Map<Text, Joint> = Map() }
  // Each joint leads to a fastened part that's nearer the keel, so following them always ends
  // there.
  claim every _, joint in @all {
    if joint.to is some(to) {
      @all.get(to) is some(support) and support.depth < joint.depth
    }
  }
  // There's only one keel, so the fastened parts are one ship and not two.
  // allow(slow-guard): a ship has a few dozen parts at most.
  claim every name, joint in @all {
    every other_name, other in @all {
      if joint.to is none and other.to is none { name == other_name }
    }
  }

pub Joints is store.Row

pub fn Joints.new() -> Joints { Joints {} }

pub fn Joints.has(self, part: Str) -> Bool { @all.has(part) }

pub fn Joints.lay_keel(edit self, part: Str, by: Str) {
  require @all.is_empty()

  @all[part] = Joint { to: none, depth: 0, by }
}

pub fn Joints.join(edit self, part: Str, to: Str, by: Str) {
  require not @has(part)

  support = @all.get(to) else panic("a part is only joined to a fastened one")
  @all[part] = Joint { to, depth: support.depth + 1, by }
}

pub fn Joints.release(edit self, part: Str) {
  for name, joint in @all {
    if joint.to == part {
      fail Refusal("{name} is fastened to {part}. Unfasten that first.")
    }
  }

  @all.retain((name, _) => name != part)
}
