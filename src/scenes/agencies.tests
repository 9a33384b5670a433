// The people, villas and portals that the scenes start from.
import server/scenarios { TestClient }
import ../listing/facts { Facts }
import ../listing/profile { Profile }
import ../listing/samples { casa_azul, plain_portal, rich_portal }
import ./steps { add_person, add_villa, as_portal, confirm, define, log_in, release, revise }

pub const limits_only = Profile { title_limit: 50, description_limit: 500 }

pub const small_draft = Facts { titles: ["Casa"], town: "Jávea" }

pub fn without_pool() -> Facts { Facts { ..casa_azul(), features: [] } }

// Marta manages, Ana is an agent, and Olga owns Casa Azul, whose id is `villa`.
pub data Agency { marta: TestClient, ana: TestClient, olga: TestClient, villa: Text }

pub fn agency() -> Agency {
  marta = log_in("marta")
  (ana, _) = add_person(marta, "ana", "agent")
  (olga, owner_id) = add_person(marta, "olga", "owner")
  Agency { marta, ana, olga, villa: add_villa(ana, owner_id, casa_azul()).text_at("id") }
}

// The portal "sol" has few categories, and "mar" has many.
pub fn agency_with_portals() -> Agency {
  people = agency()
  expect define(people.marta, "sol", plain_portal()).status() == 201
  expect define(people.marta, "mar", rich_portal()).status() == 201
  people
}

// Casa Azul is confirmed, and released to both portals.
pub fn agency_with_releases() -> Agency {
  people = agency_with_portals()
  expect confirm(people.olga, people.villa, 1).status() == 200
  for portal in ["mar", "sol"] {
    expect release(people.ana, people.villa, portal).status() == 204
  }

  people
}

// Olga has confirmed `draft` as revision 2. It's released on each portal, as its news number 1.
pub fn agency_advertising(draft: Facts, portals: [(Str, Profile)]) -> Agency {
  people = agency()
  Agency { marta, ana, olga, villa } = people
  expect revise(ana, villa, 1, draft).status() == 200
  expect confirm(olga, villa, 2).status() == 200
  for (portal, profile) in portals {
    expect define(marta, portal, profile).status() == 201
    expect release(ana, villa, portal).status() == 204
  }

  people
}

pub const roomy = Profile { title_limit: 30, description_limit: 200 }
pub const demanding = Profile { title_limit: 10, description_limit: 200, required: [:licence] }

// Olga owns `azul`, which has no licence, and `mirador`, which has a long title. Otto owns `casa`.
pub data Coast {
  marta: TestClient,
  ana: TestClient,
  olga_id: Text,
  otto_id: Text,
  azul: Text,
  mirador: Text,
  casa: Text,
  sol: TestClient,
  mar: TestClient,
}

// All three villas are released on both portals, so each portal's latest news is number 3.
pub fn coast() -> Coast {
  marta = log_in("marta")
  (ana, _) = add_person(marta, "ana", "agent")
  (olga, olga_id) = add_person(marta, "olga", "owner")
  (otto, otto_id) = add_person(marta, "otto", "owner")
  for portal in ["sol", "mar"] { expect define(marta, portal, roomy).status() == 201 }

  town = "Jávea"
  villas = [
    (olga, olga_id, Facts { titles: ["Casa Azul"], town }),
    (olga, olga_id, Facts { titles: ["Villa Mirador del Cabo"], town, licence: "VT-2-A" }),
    (otto, otto_id, Facts { titles: ["Casa Sol"], town, licence: "VT-3-A" }),
  ]

  var ids = List<Text>()
  for (owner, owner_id, draft) in villas {
    id = add_villa(ana, owner_id, draft).text_at("id")
    expect confirm(owner, id, 1).status() == 200
    for portal in ["sol", "mar"] { expect release(ana, id, portal).status() == 204 }
    ids.push(id)
  }

  (sol, mar) = (as_portal(marta, "sol"), as_portal(marta, "mar"))
  Coast { marta, ana, olga_id, otto_id, azul: ids[0], mirador: ids[1], casa: ids[2], sol, mar }
}
