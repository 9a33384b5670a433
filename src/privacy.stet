// Proves that an owner who asks for a villa learns nothing of anyone else's, even from a refusal.
// Nothing calls this code.
import error
import server/http { SignedIn }
import ./access { Role }
import ./state { State }
import ./villas { Details }

type Outcome = replied(Details) | refused(error.Error)

fn outcome_of(state: State, caller: SignedIn<Text>, id: Str) -> Outcome {
  :replied(villas.details_for(state, caller, id) catch refusal { return :refused(refusal) })
}

// Whether the two states have the same portals, and the same rows about `owner`'s villas. Other
// villas may differ in every way, or be in just one of them.
spec fn agree_for(owner: Str, one: State, other: State) -> Bool {
  identical(one.portals, other.portals) and every id: Text {
    if one.villas.row(id)?.owner_id == owner or other.villas.row(id)?.owner_id == owner {
      identical(one.villas.row(id), other.villas.row(id))
        and identical(one.confirmations.row(id), other.confirmations.row(id))
        and every portal: Text {
          identical(one.listings.row((portal, id)), other.listings.row((portal, id)))
        }
    }
  }
}

pub fn other_villas_change_no_reply(
  one: State,
  other: State,
  caller: SignedIn<Text>,
  id: Str,
) -> ProofOnly<Bool> fails nothing {
  claim result

  if caller.role != Role.owner.rank { return proof_only(true) }
  (first, second) = (outcome_of(one, caller, id), outcome_of(other, caller, id))
  proof_only(if agree_for(caller.id, one, other) { identical(first, second) })
}
