// Picks out instructions from all of a register's ledgers, each with its store.
import ./holds { StoreName }
import ./inventory { Store }
import ./ledger { Instruction }
import ./register { Register }

pub data Entry { store: read Store, instruction: read Instruction }

pub spec fn lists(found: [Entry], store: Str, instruction: Instruction) -> Bool {
  any entry in found {
    entry.store.name == store and entry.instruction == instruction
  }
}

// The instructions of every store that pass the test, in the order that they were issued.
pub fn find(register: Register, is_wanted: fn(Instruction) -> Bool) -> List<Entry> {
  claim every name, ledger in register.ledgers {
    every instruction in ledger.instructions {
      lists(result, name, instruction) == is_wanted(instruction)
    }
  }

  var found = List<Entry>()
  for name, ledger in register.ledgers {
    store = register.inventory.stores.get(name) else panic("every ledger has a store")
    spec earlier = found
    for at, instruction in ledger.instructions {
      // Without these three, the proof is slow and sometimes isn't found.
      invariant every entry in found { is_wanted(entry.instruction) }
      invariant every any_store: StoreName, each: Instruction {
        if lists(earlier, any_store, each) { lists(found, any_store, each) }
      }

      invariant every done in ledger.instructions[..at] {
        if is_wanted(done) { lists(found, name, done) }
      }

      if is_wanted(instruction) { found.push(Entry { store, instruction }) }
    }
  }

  found.sort_by_int(entry => entry.instruction.number)
  found
}
