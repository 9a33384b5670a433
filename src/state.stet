// The stored data. table_rules.stet has the rules that every change to it has to pass.
part listings, table_rules

import json { Json }
import server/saved_state { Tx }
import server/store
import ./access { Role }
import ./listing/edition
import ./listing/facts { Facts }
import ./listing/gaps
import ./listing/legibility
import ./listing/profile { Profile }
import ./listing/translations

// `revision` goes up with each edit of the draft.
pub data Villa { owner_id: Text, revision: Int, draft: Facts }

pub data VillaIndexes { owner: store.Index<Text> }

pub VillaIndexes is store.Indexes<Text, Villa> {
  fn add_keys(edit self, _id: Text, villa: Villa) { @owner.add(villa.owner_id) }
}

// A copy of the draft that the owner agreed to, which later edits of the draft don't touch.
pub data Confirmation is Json { revision: Int, confirmed_at: Moment, facts: Facts }

// The readonly tables are edited through listings.stet, which keeps the portals informed.
pub type State {
  pub inviters: store.Table<Text, Text> = store.Table(),  // who last invited each member
  pub readonly portals: store.Table<Text, Profile> = store.Table(),
  revisions: store.Table<Text, Int> = store.Table(),  // of each portal's definition
  pub villas: store.Table<Text, Villa, store.InMemory, VillaIndexes> = store.Table(),
  pub readonly confirmations: store.Table<Text, Confirmation> = store.Table(),  // by villa
  // by portal and villa
  pub readonly listings: store.Table<(Text, Text), Listing, store.InMemory, ListingIndexes> =
    store.Table(),
  last_sequences: store.Table<Text, Int> = store.Table(),  // by portal
  // the `edition.version` that each portal has been told of
  pub versions: store.Table<Text, Int> = store.Table(),
}

pub State is store.Tables

pub const database = saved_state.Database<State>.new()

pub State is saved_state.Stored {
  keeps_members = true

  fn rules(before: State, after: State, edit tx: Tx) {
    // A new table won't compile until it's listed here. Give it its rules then.
    State {
      inviters: _,
      portals: _,
      revisions: _,
      villas: _,
      confirmations: _,
      listings: _,
      last_sequences: _,
      versions: _,
    } = after

    check_inviters(before, after, edit tx)
    check_portals(before, after, edit tx)
    check_villas(before, after, edit tx)
    check_confirmations(before, after, edit tx)
    check_listings(before, after, edit tx)
    check_versions(before, after, edit tx)

    // The rules above only read what has changed. These speak of every row, and never run.
    if not tx.skips_proof {
      proved require if before.is_valid() { after.is_valid() }
      proved require if before.is_valid() { tells_of_every_change(before, after) }
    }
  }
}
