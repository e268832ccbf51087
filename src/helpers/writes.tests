// A request to each route that writes, for the rules that have to hold on all of them.
import server/scenarios { TestClient, served_routes }
import ./requests { add_account, add_client, add_phone, agency, hire, link }

// `fields` has the members of its JSON body, and is none if the route reads no body.
pub data Write { method: Text, path: Text, fields: Text? = none }

pub fn Write.route(self) -> Text {
  parts = @path.split('/').map(part => if part.to_int() is none { part } else { ":id" })
  "{@method} {parts.join("/")}"
}

pub fn Write.send_as(self, sender: TestClient) -> Int {
  sender.call(@method, @path, "\{{@fields else ""}}").status()
}

// Sets up a new server, and returns a request to each route that writes. They all work if a manager
// sends them in order.
pub fn every_write() -> List<Write> {
  (_, acme) = (hire("ann"), add_client("Acme"))
  (shop, phone) = (add_account(acme, "Shop"), add_phone(acme, "Phone"))
  (spare, old) = (link(shop, [add_phone(acme, "Spare")]), link(shop, [add_phone(acme, "Old")]))
  requests: List<(Text, Text, Text?)> = [
    ("POST", "/staff", `"name":"Bo","role":"assistant"`),
    ("PUT", "/staff/2/status", `"status":"leaving"`),
    ("POST", "/clients", `"name":"Bolt"`),
    ("POST", "{acme}/devices", `"name":"Key","kind":"other","holder":"client"`),
    ("POST", "{agency}/devices", `"name":"Key","kind":"other","holder":{"staff":2}`),
    ("PATCH", "/devices/{phone}", `"name":"Missing","is_lost":true`),
    ("POST", "{acme}/accounts", `"name":"Mail"`),
    ("POST", "{agency}/accounts", `"name":"Mail"`),
    ("PATCH", "/accounts/{shop}", `"name":"Store"`),
    ("POST", "/accounts/{shop}/methods", "\"needs\":[{phone}]"),
    ("PUT", "/accounts/{add_account(acme, "Misfiled")}/owner", `"owner":"agency"`),
    ("POST", "/staff/2/token", none),
    ("DELETE", "/methods/{spare}", none),
    ("POST", "/methods/{old}/write-off", none),
    ("DELETE", "/devices/{add_phone(acme, "Unused")}", none),
    ("DELETE", "/accounts/{shop}", none),
  ]
  writes = requests.map(((method, path, fields)) => Write { method, path, fields })
  for (method, path) in served_routes() {
    expect method == "GET" or writes.any(write => write.route() == "{method} {path}")
  }

  writes
}
