#!/usr/bin/env python3
"""Has a portal ban words, on data that was saved before it could.

The build of commit 73cc801 wrote before_bans.zip. One villa is released on "sol", which lists no
languages, and on "nord", which has German and then English.
"""
from client import Server, call, issue_key, log_in

# As that build sent them.
REST = {"town": "Jávea", "sleeps": 0, "beds": [], "features": []}
ON_SOL = REST | {
    "title": "Casa Azul, reserva por WhatsApp",
    "description": "Casa con vistas al mar. Descuento en EFECTIVO. Hay barbacoa. Piscina sin vallar.",
}
ON_NORD = REST | {
    "language": "de",
    "title": "Blaues Haus",
    "description": "Mit Meerblick. Rabatt bei Barzahlung. Mit Grill. Pool ohne Zaun.",
}


def editions(portal):
    items = call(portal, "GET", "/feeds/editions")["items"]
    return [(item["sequence"], item["edition"]) for item in items]


with Server(saved="before_bans.zip") as server:
    marta = log_in("marta")
    sol, nord = issue_key(marta, "sol"), issue_key(marta, "nord")

    # Each is reissued as the server starts, since `edition.version` has been raised.
    assert (editions(sol), editions(nord)) == ([(2, ON_SOL)], [(2, ON_NORD)])

    [villa] = call(marta, "GET", "/villas")["items"]
    profile = call(marta, "GET", "/portals/sol")["profile"]
    banning = profile | {"banned_words": ["whatsapp", "efectivo"]}
    assert call(marta, "PUT", "/portals/sol?revision=1", banning)["removed"] == []

    def check_ban():
        clean = {"title": "Casa Azul", "description": "Casa con vistas al mar. Piscina sin vallar."}
        assert (editions(sol), editions(nord)) == ([(3, REST | clean)], [(2, ON_NORD)])
        assert call(marta, "GET", f"/villas/{villa['id']}/editions/sol")["lost"] == [
            {"about": "title", "banned": ON_SOL["title"]},
            {"about": "description", "dropped": ["Descuento en EFECTIVO.", "Hay barbacoa."]},
        ]

    check_ban()
    server.kill_and_restart()
    check_ban()
