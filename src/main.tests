// These tests run the real server on a simulated network, disk and clock.
import server/scenarios { TestClient, anonymous, as_user, kill, start }

fn with_server(scene: fn()) {
  scenarios.run(main, settings: ["MANAGER_NAME=marta", "MANAGER_PASSWORD=marta password"], scene)
}

fn log_in(name: Str) -> TestClient {
  as_user(name)
    .with_login(anonymous().post("/login", "name={name}&password={name}+password", :form))
}

const plain_profile = `{"title_limit":50,"description_limit":500}`

test "only a manager defines a portal, and it survives a crash" with scenarios {
  with_server(() => {
    marta = log_in("marta")
    expect anonymous().put("/portals/sol", plain_profile).status() == 401
    expect marta.put("/portals/sol", `{"title_limit":0,"description_limit":500}`).status() == 400
    expect marta.put("/portals/sol", plain_profile).status() == 201

    kill()
    start([])
    expect marta.put("/portals/sol", plain_profile).status() == 200
  })
}
