// A stylist's clients and products.
import json
import server/scenarios
import ../main { with_server }
import ../samples { dye_instructions }
import ./replies { each_at }
import ./visit { Visit, dye, new_visit, sign_up }

test "a client needs a name" with scenarios {
  with_server(() => {
    expect sign_up("ann").post("/clients", `{"name":" "}`).status() == 400
  })
}

test "clients are listed a page at a time, until they're deleted" with scenarios {
  with_server(() => {
    ann = sign_up("ann")
    mia = ann.post("/clients", `{"name":"Mia"}`).text_at("id")
    _ = ann.post("/clients", `{"name":"Noor"}`)
    first = ann.get("/clients?limit=1")
    expect first.text_at("items.0.name") == "Mia"
    expect ann.get("/clients?from={first.text_at("next")}").text_at("items.0.name") == "Noor"

    expect ann.delete("/clients/{mia}").status() == 204
    expect ann.delete("/clients/{mia}").status() == 404
    expect ann.get("/clients").int_at("items.size") == 1
  })
}

test "a product is saved, corrected and deleted" with scenarios {
  with_server(() => {
    ann = sign_up("ann")
    path = "/products/{ann.post("/products", dye()).text_at("id")}"
    expect ann.get(path).json_at("instructions") == json.encode(dye_instructions())
    expect ann.put(path, dye("Walnut")).status() == 200
    expect ann.get("/products").text_at("items.0.name") == "Walnut"
    expect ann.delete(path).status() == 204
    expect ann.put(path, dye()).status() == 404
  })
}

test "instructions that contradict themselves, or misspell a restriction, are refused"
    with scenarios {
  with_server(() => {
    ann = sign_up("ann")
    for instructions in [
      `{"minutes":46,"limit_minutes":45,"restrictions":[]}`,
      `{"minutes":30,"limit_minutes":45}`,
      `{"minutes":30,"limit_minutes":45,"restrictions":[{"over":"hena"}]}`,
      `{"minutes":30,"limit_minutes":45,"restrictions":[{"over":"perm","wait":14}]}`,
      `{"minutes":30,"limit_minutes":45,"restrictions":[{"over":"perm","clearance_mm":-1}]}`,
      `{"minutes":30,"limit_minutes":45,"restrictions":[{"over":"perm","clearance_mm":2001}]}`,
      `{"minutes":30,"limit_minutes":45,"restrictions":[],"timings":[{"over":"perm","minutes":9,"limit_minutes":8}]}`,
      `{"minutes":30,"limit_minutes":45,"restrictions":[],"timings":[{"over":"perm","minutes":50,"limit_minutes":60}]}`,
    ] {
      body = `{"name":"Chestnut","kind":"bleach","instructions":` + instructions + "}"
      expect ann.post("/products", body).status() == 400
    }
  })
}

test "a consultation needs one of the stylist's own products" with scenarios {
  with_server(() => {
    (visit, other) = (new_visit(sign_up("ann")), new_visit(sign_up("bo")))
    expect Visit { ..visit, product_id: other.product_id }.begin(100).status() == 404

    _ = visit.begin(100)
    _ = visit.delete_product()
    expect visit.nothing_else().text_at("next.reasons.0.reason") == "product_deleted"
  })
}

test "products are listed a page at a time, with up to 200 on each" with scenarios {
  with_server(() => {
    ann = sign_up("ann")
    for name in ["a", "b", "c"] { expect ann.post("/products", dye(name)).status() == 201 }
    first = ann.get("/products?limit=2")
    expect each_at(first, "items", "name") == [`"a"`, `"b"`]

    second = ann.get("/products?limit=2&from={first.text_at("next")}")
    expect each_at(second, "items", "name") == [`"c"`] and second.json_at("next") == "null"
    expect [0, 200, 201].map(limit => ann.get("/products?limit={limit}").status())
      == [400, 200, 400]
  })
}

test "a name may have 200 characters, however many bytes those take" with scenarios {
  with_server(() => {
    ann = sign_up("ann")
    expect ann.post("/products", dye("é".repeat(200))).status() == 201
    expect ann.post("/products", dye("é".repeat(201))).status() == 400
  })
}
