// The two feeds that a portal collects. Each villa that it has ever been given is in just one of
// them, as of the latest news, so an old removal notice can't undo a newer edition.
import error
import json { Json }
import server/http { Request }
import server/verbs { Verbs }
import ./access { Portal }
import ./listing/edition { Edition }
import ./paging { PageSize }
import ./state { database, Feed, Listing, State }

pub fn add_routes(edit router: http.Router<Text>) {
  router.with(access.portal_keys_only, group => {
    group.read("GET /feeds/editions", editions)
    group.read("GET /feeds/removals", removals)
  })
}

data Position is http.Query { after: Size = 0, limit: PageSize = 50 }

// `next` is what to send as `after`, whether that's now or when there may be more.
data Batch<T> { items: List<T>, next: Int, has_more: Bool }
Batch<T: Json> is Json

data Released is Json { sequence: Int, villa_id: Text, updated_at: Moment, edition: Edition }
data Removed is Json { sequence: Int, villa_id: Text, removed_at: Moment }

fn editions(portal: Portal, request: Request, position: Position) -> Batch<Released> {
  database.read(request, state => {
    batch(state, portal, :editions, position, (villa_id, listing) => Released {
      sequence: listing.sequence,
      villa_id,
      updated_at: listing.changed_at,
      edition: released_edition(state, portal.id, villa_id),
    })
  })
}

fn removals(portal: Portal, request: Request, position: Position) -> Batch<Removed> {
  database.read(request, state => {
    batch(state, portal, :removals, position, (villa_id, listing) => {
      Removed { sequence: listing.sequence, villa_id, removed_at: listing.changed_at }
    })
  })
}

fn released_edition(state: State, portal: Str, villa: Str) -> Edition {
  claim state.confirmations.row(villa) is some(confirmed)
    and state.portals.row(portal) is some(profile)
    and result == edition.edition_for(confirmed.facts, profile)

  confirmed = state.confirmations.get(villa) else panic("a released villa is confirmed")
  profile = state.portals.get(portal) else panic("portals are never removed")
  edition.edition_for(confirmed.facts, profile)
}

fn batch<T: Owned>(
  state: State,
  portal: Portal,
  feed: Feed,
  position: Position,
  to_item: fn(Str, Listing) -> T,
) -> Batch<T> {
  // Otherwise a portal with a wrong position would silently miss its news.
  if position.after > state.last_sequence(portal.id) {
    fail error.conflict(
      "the feeds haven't got that far, so start again from 0",
      code: "unknown_position",
    )
  }

  rows = state.listings
    .all_by(it => it.feed)
    .under((portal.id, feed.name))
    .after((portal.id, feed.name, position.after))
    .limit(position.limit + 1)
    .to_list()

  shown = rows.first_items(position.limit)
  Batch {
    items: shown.map(((key, listing)) => to_item(key.1, listing)),
    next: shown.last()?.1.sequence else position.after,
    has_more: rows.size > shown.size,
  }
}
