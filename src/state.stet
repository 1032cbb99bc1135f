// What's saved, and the changes that can be made to it.
import server/saved_state
import server/store
import ./names { Name }
import ./refusal { Refusal }
import ./zones { Zone }

const max_zones = 1_000

// Each change takes the next revision, so a higher one is always later, even across tables.
pub type Revision = Int

pub data SavedZone { revision: Revision, zone: Zone }

pub type State {
  pub readonly revision: Revision = 0,
  pub readonly zones: store.Table<Name, SavedZone> = store.Table(max_rows: max_zones),
}

pub State is store.Tables

pub State is saved_state.Stored {
  // This runs after every change, and nothing is saved if a rule is broken.
  fn rules(before: State, after: State, edit tx: saved_state.Tx) {
    tx.guard_rule("the revision never goes back", after.revision >= before.revision)
  }
}

pub const database = saved_state.Database<State>.new()

fn State.next_revision(edit self) -> Revision {
  @revision += 1
  @revision
}

// ## Zones

pub fn State.zone(self, name: Name) -> SavedZone {
  @zones.get(name) else fail Refusal(:missing, "there's no zone {name}")
}

pub fn State.put_zone(edit self, name: Name, zone: Zone) {
  if @zones.get(name) is some(saved) {
    // Loading the same table again mustn't make anything look out of date.
    if saved.zone == zone { return }
  } else if @zones.size() >= max_zones {
    fail Refusal(:full, "there can be at most {max_zones} zones")
  }

  revision = @next_revision()
  @zones.put(name, SavedZone { revision, zone })
}
