// The routes for a stylist's products.
import json { Json }
import server/http { Created, Reply, Request, Response, SignedIn }
import server/private_rows { Private }
import server/verbs { Verbs }
import ./access { Viewer }
import ./hair { Kind }
import ./instructions { Instructions }
import ./names { Name }
import ./paging { Page, Summary, Wanted }
import ./product { Product }
import ./state { database, State }

pub fn add_routes(edit router: http.Router<Text>) {
  router.write("POST /products", create)
  router.read("GET /products", list)
  router.read("GET /products/:id", show)
  router.write("PUT /products/:id", correct)
  router.write("DELETE /products/:id", delete)
}

data NewProduct is Json { name: Name, kind: Kind, instructions: Instructions }
pub data ProductView is Json { id: Text, name: Text, kind: Kind, instructions: Instructions }

fn view(id: Str, product: Product) -> ProductView {
  ProductView { id, name: product.name, kind: product.kind, instructions: product.instructions }
}

fn create(caller: SignedIn<Text>, request: Request, new: NewProduct) -> Response {
  database.write(request, caller, (state, tx) => {
    id = tx.new_id()
    product = Product { name: new.name, kind: new.kind, instructions: new.instructions }
    state.products.insert(access.writer_for(tx).key(id), Private(tx.user_id, product))
    Created(view(id, product)).respond()
  })
}

fn list(caller: SignedIn<Text>, request: Request, wanted: Wanted) -> Page {
  database.read(request, state => {
    viewer = access.viewer_for(caller)
    rows = state.products.all().under(viewer.stylist())
    page = rows.page(wanted.from, wanted.limit, ((_, id), stored) => {
      product = try viewer.open(stored)
      Summary { id, name: product.name }
    })

    Page { items: page.items, next: page.next }
  })
}

fn show(caller: SignedIn<Text>, request: Request, id: Str) -> ProductView {
  database.read(request, state => reply_to_show(state, access.viewer_for(caller), id))
}

pub fn reply_to_show(state: State, viewer: Viewer, id: Str) -> ProductView {
  view(id, viewer.product(state, id))
}

fn correct(caller: SignedIn<Text>, request: Request, id: Str, new: NewProduct) -> Response {
  database.write(request, caller, (state, tx) => {
    viewer = access.writer_for(tx)
    revision = viewer.product(state, id).revision + 1
    product = Product { name: new.name, kind: new.kind, instructions: new.instructions, revision }
    state.products.put(viewer.key(id), Private(tx.user_id, product))
    http.json_of(200, view(id, product))
  })
}

fn delete(caller: SignedIn<Text>, request: Request, id: Str) -> Response {
  database.write(request, caller, (state, tx) => {
    viewer = access.writer_for(tx)
    _ = viewer.product(state, id)
    state.products.remove(viewer.key(id))
    http.empty(204)
  })
}
