// The stored data, and the rules that every change to it has to pass.
import server/saved_state { Tx }
import server/store
import ./access { Role }
import ./guide { Guide }

pub type State {
  // By model and revision. A model's revisions are numbered from 1.
  pub guides: store.Table<(Text, Int), Guide> = store.Table(),
}

pub State is store.Tables

pub const database = saved_state.Database<State>.new()

// Returns 0 for a model that has no guide.
pub fn State.latest_revision(self, model: Str) -> Int { @guides.count_under(model) }

pub State is saved_state.Stored {
  keeps_members = true

  fn rules(before: State, after: State, edit tx: Tx) {
    State { guides } = after  // A new table won't compile until it's listed here.

    guides_are_fixed = guides.all_old_rows(before.guides, _ => false)
    tx.guard_rule("a published guide never changes", guides_are_fixed)

    by_engineer = guides.all_changes(before.guides, (_, _, _) => tx.role >= Role.engineer.rank)
    tx.guard_rule("only an engineer publishes a guide", by_engineer)
  }
}
