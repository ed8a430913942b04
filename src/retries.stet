// Writes that are done once for each Idempotency-Key, however late they're sent again. The
// library's `router.change` takes the same steps, but forgets a key after a day.
import error
import json
import type_parts
import server/db { Tx }
import server/http { Input, Writes }
import server/marks
import server/repeats
import server/row_ids { Searchable }
import server/verbs { Outcome }
import ./access { Person, Writer }

type Router = http.Router<Person>

// Ten thousand years. The prelude's `forever` is only 31.
const for_good = 24h * 365 * 10_000

// Adds a route whose handler is one transaction, which also saves the key and the reply. The caller
// is admitted first, even for a repeat. `..A` stands for what the handler reads from the request.
pub fn change<W: Writer, A: record of Input, O: Searchable + Outcome of db.Recorded>(
  edit router: Router,
  route: Route<W, A>,
  handler: pure fn(W, edit Tx, ..A) -> O fails error.Error | json.Error allowing marks.InTx,
) {
  from handler

  router.writes(
    route.planned,
    call => verbs.change_once<Router, W, A, O>(
      call,
      lasting_key(call, W.person(call.by)),
      :optional,
      (caller, tx) => handler(caller, edit tx, ..call.inputs<A>()),
    ),
    // So that someone who may not write gets 403, and not 413, for a body that's too large.
    before_body: call => W.Tx.by_itself(tx => {
      _ = W.admit(call.verified(), call.inputs<W.Given>(), edit tx)
    }),
  )
}

// A key belongs to an account, and not a token. A repeat has the same method, target and body.
fn lasting_key<B>(call: http.Call<B>, sender: Person) -> repeats.Key? {
  _ = try repeats.key_sent(call)  // This refuses a malformed key.
  repeats.key(
    call.request,
    whose: sender.id_text(),
    text: try call.request.header("idempotency-key"),
    compared: (call.request.target(), call.sent().body()),
    lifetime: for_good,
  )
}

// A method and a path, as in "DELETE /runs/:id". It doesn't compile unless each `:name` is read.
pub type Route<W: Writer, A> { planned: read http.Planned<Writes, W.By> }

pub Route<W: Writer, A: record of Input> is FromLiteral<()> {
  fn plan(pieces: [Str], _known: [type_parts.Nothing?]) -> http.Planned<Writes, W.By>
      fails type_parts.Refused {
    (for_handler, for_caller) = (http.taken_by<A>, http.taken_by<W.Given>)
    http.plan<Writes, Person, W.By>(pieces[0], W.checks, for_handler, for_caller, W.role)
  }

  fn fill(plan: http.Planned<Writes, W.By>, .._holes: ()) -> Route<W, A> { Route { planned: plan } }
}
