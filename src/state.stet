// The stored data, and the rules that every change to it has to pass.
import server/saved_state { Tx }
import server/store
import ./roles { Role }

pub type ChildName = Text where 1 <= it.char_count() <= 200 and not it.is_blank()

// These are members' ids. A child always has a guardian, or "every guardian consents" would be true
// without anyone having been asked.
pub type Guardians = List<Text> where 1 <= it.size <= 20

pub data Child { name: ChildName, guardians: Guardians }

pub type State { pub children: store.Table<Text, Child> = store.Table() }
pub State is store.Tables

pub const database = saved_state.Database<State>.new()

pub State is saved_state.Stored {
  keeps_members = true

  fn rules(before: State, after: State, edit tx: Tx) {
    // A new table won't compile until it's listed here.
    State { children } = after

    is_coordinator = Role.of(tx.role) is :coordinator
    guardians_are_vetted = children.all_changes(before.children, (_, old_child, new_child) => {
      is_coordinator or old_child?.guardians == new_child?.guardians
    })

    tx.guard_rule("only a coordinator says who a child's guardians are", guardians_are_vetted)
  }
}
