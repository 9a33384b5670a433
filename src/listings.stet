// Which villas are on which portals.
//
// An edition isn't stored. It's derived from the confirmed facts and the portal's definition each
// time that it's read, so it can't fall behind either. What's stored is that it has changed.
part of state

// Every case but the first says why the villa was taken down.
pub type Status = released | withdrawn | unconfirmed | incomplete
pub Status is Json

pub type Obstacle = unconfirmed | incomplete

// The latest news of one villa for one portal. `sequence` orders all of that portal's news.
pub data Listing { status: Status, sequence: Int, changed_at: Moment }

pub type Feed = editions | removals

// Each is by portal and sequence number. The feeds have one each, since their proofs can't follow a
// range of keys that have three parts.
pub data ListingIndexes {
  editions: store.Index<(Text, Int)>,
  removals: store.Index<(Text, Int)>,
  sequence: store.Index<(Text, Int)>,
}

pub ListingIndexes is store.Indexes<(Text, Text), Listing> {
  fn add_keys(edit self, key: (Text, Text), listing: Listing) {
    (portal, _) = key
    if listing.status is :released {
      @editions.add((portal, listing.sequence))
    } else {
      @removals.add((portal, listing.sequence))
    }

    // If two shared a number, a batch that ended between them would skip the second.
    @sequence.add_unique((portal, listing.sequence))
  }
}

// Whether the villa has confirmed facts, which lack nothing that the portal needs.
pub spec fn State.qualifies(self, portal: Str, villa: Str) -> Bool {
  @portals.row(portal) is some(profile)
    and @confirmations.row(villa) is some(confirmed)
    and gaps.gaps_in(confirmed.facts, profile) returns _
    and gaps.gaps_in(confirmed.facts, profile).is_empty()
}

// What the feeds rely on. A new server starts with it, and `State.rules` has every change keep it.
pub spec fn State.is_valid(self) -> Bool {
  @is_numbered() and every portal: Text {
    every villa: Text {
      if @is_released(portal, villa) { @qualifies(portal, villa) }
    }
  }
}

// Whether each of a portal's listings has a sequence number of its own, from 1 up to the last.
pub spec fn State.is_numbered(self) -> Bool {
  every portal: Text {
    @last_sequence(portal) >= 0 and every villa: Text {
      if @listings.row((portal, villa)) is some(listing) {
        0 < listing.sequence <= @last_sequence(portal) and every other: Text {
          if @listings.row((portal, other))?.sequence == listing.sequence { other == villa }
        }
      }
    }
  }
}

pub proof fn new_state_is_valid() { claim State {}.is_valid() }

// Why the villa can't be on the portal as things stand, or none if it can.
pub fn State.obstacle(self, portal: Str, villa: Str) -> Obstacle? {
  claim (result is none) == @qualifies(portal, villa)

  confirmed = @confirmations.get(villa) else return :unconfirmed
  profile = @portals.get(portal) else panic("portals are never removed")
  if gaps.gaps_in(confirmed.facts, profile).is_empty() { none } else { :incomplete }
}

pub fn State.is_released(self, portal: Str, villa: Str) -> Bool {
  @listings.get((portal, villa))?.status == :released
}

// Returns what stands in the way, if the villa can't be released.
pub fn State.release(edit self, portal: Str, villa: Str, now: Moment) -> Obstacle? {
  claim (result is none) == (old self).qualifies(portal, villa)
  claim if result is none { @is_released(portal, villa) }

  if @obstacle(portal, villa) is some(obstacle) { return obstacle }
  if not @is_released(portal, villa) { @announce(portal, villa, :released, now) }
  none
}

pub fn State.withdraw(edit self, portal: Str, villa: Str, now: Moment) {
  claim not @is_released(portal, villa)

  if @is_released(portal, villa) { @announce(portal, villa, :withdrawn, now) }
}

// It's 0 if there's no such portal, and 1 for one that was saved before portals had revisions.
pub fn State.revision_of(self, portal: Str) -> Int {
  if @portals.has(portal) { @revisions.get(portal) else 1 } else { 0 }
}

// How many released editions a manager lets a portal's new definition take down.
pub type Allowance = Int where it >= 0

pub data Shortfall is Json { villa_id: Text, missing: List<gaps.Gap> }
pub data WouldRemove { villas: List<Shortfall> }
pub data StaleRevision { current: Int }

// `revision` is the one that the definition replaces. Returns the villas that came down, in order
// of id. If there would be more than `remove_up_to`, it fails with WouldRemove.
pub fn State.define_portal(
  edit self,
  portal: Str,
  take profile: Profile,
  revision: Int,
  remove_up_to: Allowance,
  now: Moment,
) -> List<Text> {
  claim revision == (old self).revision_of(portal) or identical(self, old self)
  claim (fails StaleRevision { .. })
    == (revision != (old self).revision_of(portal)
      and (old self).portals.row(portal) != old profile)
  claim if (old self).portals.row(portal) == old profile { succeeds and identical(self, old self) }

  claim if fails WouldRemove { villas } {
    identical(self, old self) and villas.size > remove_up_to and every short in villas {
      @is_released(portal, short.villa_id)
        and @confirmations.row(short.villa_id) is some(confirmed)
        and short.missing == gaps.gaps_in(confirmed.facts, old profile)
        and not short.missing.is_empty()
    }
  }

  claim if succeeds {
    result.size <= remove_up_to and @portals.row(portal) == old profile
  }

  claim if succeeds and (old self).is_valid() { are_taken_down(result, portal, old self, self) }
  claim if (old self).is_valid() { @is_valid() and tells_of_every_change(old self, self) }
  claim if (old self).is_valid() { keeps_up_what_qualifies(old self, self) }

  if @portals.get(portal) == profile { return [] }
  current = @revision_of(portal)
  if revision != current { fail StaleRevision { current } }

  // Trying it on a copy saves checking every villa twice, which can take seconds.
  var defined = copy self
  defined.portals.put(portal, profile)
  defined.revisions.put(portal, current + 1)
  defined.reissue_portal(portal, now)

  // No other portal's definition has changed.
  proof reissuing_is_enough(self, defined)

  removed = @released_on(portal).filter(villa => not defined.is_released(portal, villa))
  if removed.size > remove_up_to {
    fail WouldRemove { villas: removed.map(villa => @shortfall(villa, profile)) }
  }

  self = defined
  removed
}

// The villas come in order of id.
fn State.released_on(self, portal: Str) -> List<Text> {
  claim every villa: Text { result.has(villa) == @is_released(portal, villa) }

  keys = @listings.all().under(portal).keys()
  prove every villa: Text {
    if @is_released(portal, villa) { keys.has((portal, villa)) }
  }

  keys.map(key => key.1).filter(villa => @is_released(portal, villa))
}

fn State.shortfall(self, villa: Str, profile: Profile) -> Shortfall {
  confirmed = @confirmations.get(villa) else panic("a released villa is confirmed")
  Shortfall { villa_id: villa, missing: gaps.gaps_in(confirmed.facts, profile) }
}

// Whether the portal's editions were issued by a build that may have derived them differently.
pub fn State.is_outdated(self, portal: Str) -> Bool { @versions.get(portal) != edition.version }

pub fn State.reissue_portal(edit self, portal: Str, now: Moment) {
  claim not @is_outdated(portal)
  claim only_adds_news(old self, self) and news_follows_facts(old self, self)
  claim if (old self).is_numbered() { @is_numbered() }
  claim every villa: Text { is_down_or_reissued(old self, self, portal, villa) }

  @versions.put(portal, edition.version)
  keys = @listings.all().under(portal).keys()
  for done, key in keys {
    invariant only_adds_news(old self, self)
    invariant news_follows_facts(old self, self)
    invariant if (old self).is_numbered() { @is_numbered() }
    invariant every at in 0..done { is_down_or_reissued(old self, self, portal, keys[at].1) }

    @reissue(portal, key.1, now)
  }

  prove every villa: Text { is_down_or_reissued(old self, self, portal, villa) } by {
    prove if @listings.row((portal, villa)) is not none { keys.has((portal, villa)) }
  }
}

pub fn State.confirm(edit self, villa: Str, take confirmation: Confirmation, now: Moment) {
  claim @confirmations.row(villa) == old confirmation
  claim only_adds_news(old self, self) and is_reissued_everywhere(old self, self, villa)
  claim if (old self).is_valid() { @is_valid() and tells_of_every_change(old self, self) }
  claim if (old self).is_valid() { keeps_up_what_qualifies(old self, self) }

  @confirmations.put(villa, confirmation)
  @reissue_everywhere(villa, now)

  // No other villa's facts have changed.
  proof reissuing_is_enough(old self, self)
}

pub fn State.retract(edit self, villa: Str, now: Moment) {
  claim @confirmations.row(villa) is none
    and @confirmations.differs_only_at(old @confirmations, villa)
  claim only_takes_down(old self, self)
  claim only_adds_news(old self, self) and is_reissued_everywhere(old self, self, villa)
  claim if (old self).is_valid() { @is_valid() and tells_of_every_change(old self, self) }
  claim if (old self).is_valid() { keeps_up_what_qualifies(old self, self) }

  @confirmations.remove(villa)
  @reissue_everywhere(villa, now)

  // No other villa's facts have changed.
  proof reissuing_is_enough(old self, self)
}

pub fn State.villas_of(self, owner: Str) -> List<Text> {
  @villas.all_with_key(it => it.owner, owner).keys()
}

pub fn State.retract_all_of(edit self, owner: Str, now: Moment) {
  claim every villa: Text {
    if @villas.row(villa)?.owner_id == owner {
      @confirmations.row(villa) is none and is_reissued_everywhere(old self, self, villa)
    } else {
      identical(@confirmations.row(villa), (old self).confirmations.row(villa))
    }
  }

  claim only_adds_news(old self, self) and only_takes_down(old self, self)
  claim if (old self).is_valid() { @is_valid() and tells_of_every_change(old self, self) }
  claim if (old self).is_valid() { keeps_up_what_qualifies(old self, self) }

  villas = @villas_of(owner)
  for done, villa in villas {
    invariant only_adds_news(old self, self) and only_takes_down(old self, self)
    invariant every other: Text {
      if villas[..done].has(other) {
        @confirmations.row(other) is none and is_reissued_everywhere(old self, self, other)
      } else {
        identical(@confirmations.row(other), (old self).confirmations.row(other))
      }
    }

    @retract(villa, now)
  }
}

fn State.reissue_everywhere(edit self, villa: Str, now: Moment) {
  claim only_adds_news(old self, self) and news_follows_facts(old self, self)
  claim if (old self).is_numbered() { @is_numbered() }
  claim is_reissued_everywhere(old self, self, villa)
  claim if @confirmations.row(villa) is none { only_takes_down(old self, self) }

  portals = @portals.all().keys()
  for done, portal in portals {
    invariant only_adds_news(old self, self)
    invariant news_follows_facts(old self, self)
    invariant if @confirmations.row(villa) is none { only_takes_down(old self, self) }
    invariant every at in 0..done { is_down_or_reissued(old self, self, portals[at], villa) }

    @reissue(portal, villa, now)
  }
}

// What a released edition is derived from has changed, so the portal has to replace or remove it.
fn State.reissue(edit self, portal: Str, villa: Str, now: Moment) {
  if not @is_released(portal, villa) { return }
  status: Status = match @obstacle(portal, villa) {
    none => :released
    some(:unconfirmed) => :unconfirmed
    some(:incomplete) => :incomplete
  }

  @announce(portal, villa, status, now)
}

fn State.announce(edit self, portal: Str, villa: Str, status: Status, now: Moment) {
  claim if (old self).is_numbered() { @is_numbered() }

  sequence = @last_sequence(portal) + 1
  @last_sequences.put(portal, sequence)
  @listings.put((portal, villa), Listing { status, sequence, changed_at: now })
}

pub fn State.last_sequence(self, portal: Str) -> Int { @last_sequences.get(portal) else 0 }

// Whether every listing that has changed has one of its portal's new sequence numbers.
spec fn only_adds_news(before: State, after: State) -> Bool {
  every portal: Text {
    before.last_sequence(portal) <= after.last_sequence(portal) and every villa: Text {
      after.listings.row((portal, villa)) == before.listings.row((portal, villa))
        or (after.listings.row((portal, villa)) is some(latest)
          and before.last_sequence(portal) < latest.sequence <= after.last_sequence(portal))
    }
  }
}

// Whether every listing that has changed was released, and still is just if it qualifies.
spec fn news_follows_facts(before: State, after: State) -> Bool {
  every portal: Text {
    every villa: Text {
      after.listings.row((portal, villa)) == before.listings.row((portal, villa))
        or (before.is_released(portal, villa)
          and after.is_released(portal, villa) == after.qualifies(portal, villa))
    }
  }
}

// Whether every listing that has changed is down.
spec fn only_takes_down(before: State, after: State) -> Bool {
  every portal: Text {
    every villa: Text {
      after.listings.row((portal, villa)) == before.listings.row((portal, villa))
        or not after.is_released(portal, villa)
    }
  }
}

spec fn is_reissued_everywhere(before: State, after: State, villa: Str) -> Bool {
  every portal: Text {
    if after.portals.row(portal) is not none { is_down_or_reissued(before, after, portal, villa) }
  }
}

// Whether the released editions are just those that were released before, and still qualify.
spec fn keeps_up_what_qualifies(before: State, after: State) -> Bool {
  every portal: Text {
    every villa: Text {
      after.is_released(portal, villa)
        == (before.is_released(portal, villa) and after.qualifies(portal, villa))
    }
  }
}

// Whether the only editions that went down, on any portal, are those of `villas` on `portal`.
spec fn are_taken_down(villas: [Text], portal: Str, before: State, after: State) -> Bool {
  every other: Text {
    every villa: Text {
      (before.is_released(other, villa) and not after.is_released(other, villa))
        == (other == portal and villas.has(villa))
    }
  }
}

// Whether every edition that appears, goes or may read differently has a sequence number that its
// portal can't have seen yet.
spec fn tells_of_every_change(before: State, after: State) -> Bool {
  every portal: Text {
    every villa: Text {
      is_same = before.is_released(portal, villa) == after.is_released(portal, villa)
        and if after.is_released(portal, villa) { has_same_sources(before, after, portal, villa) }

      is_same
        or (after.listings.row((portal, villa)) is some(latest)
          and latest.sequence > before.last_sequence(portal))
    }
  }
}

// Whether the edition is derived from the same facts and the same definition as before.
spec fn has_same_sources(before: State, after: State, portal: Str, villa: Str) -> Bool {
  identical(before.confirmations.row(villa), after.confirmations.row(villa))
    and before.portals.row(portal) == after.portals.row(portal)
}

proof fn reissuing_is_enough(before: State, after: State) {
  require only_adds_news(before, after), news_follows_facts(before, after)
  require if before.is_valid() {
    after.is_numbered() and every portal: Text {
      every villa: Text {
        if before.is_released(portal, villa) {
          is_down_or_reissued(before, after, portal, villa)
            or has_same_sources(before, after, portal, villa)
        }
      }
    }
  }

  claim if before.is_valid() {
    after.is_valid()
      and tells_of_every_change(before, after)
      and keeps_up_what_qualifies(before, after)
  }
}
