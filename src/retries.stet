// Writes that are done once for each Idempotency-Key, however late they're sent again. The
// library's `router.change` takes the same steps, but forgets a key after a day.
import error
import json
import type_parts
import server/db { Tx }
import server/http { Input, Writes }
import server/marks
import server/repeats
import server/row_ids { Searchable }
import server/verbs { Outcome }
import ./access { Person, Writer }

type Router = http.Router<Person>

// Ten thousand years. The prelude's `forever` is only 31.
const for_good = 24h * 365 * 10_000

// Adds a route whose handler is one transaction, which also saves the key and the reply. The caller
// is admitted first, even for a repeat. `..A` stands for what the handler reads from the request.
pub fn change<W: Writer, A: record of Input, O: Searchable + Outcome of db.Recorded>(
  edit router: Router,
  route: CheckedRoute<W, A>,
  handler: pure fn(W, edit Tx, ..A) -> O fails error.Error | json.Error allowing marks.InTx,
) {
  from handler

  router.writes(
    route.planned,
    call => verbs.change_once<Router, W, A, O>(
      call,
      lasting_key(call, W.person(call.by)),
      :optional,
      (caller, tx) => handler(caller, edit tx, ..call.inputs<A>()),
    ),
    // So that someone who may not write gets 403, and not 413, for a body that's too large.
    before_body: call => W.Tx.by_itself(tx => {
      _ = W.admit(call.verified(), call.inputs<W.Given>(), edit tx)
    }),
  )
}

// A key belongs to an account, and not a token. A repeat has the same method, target and body.
fn lasting_key<B>(call: http.Call<B>, sender: Person) -> repeats.Key? {
  _ = try repeats.key_sent(call)  // This refuses a malformed key.
  repeats.key(
    call.request,
    whose: sender.id_text(),
    text: try call.request.header("idempotency-key"),
    compared: (call.request.target(), call.sent().body()),
    lifetime: for_good,
  )
}

// The method and path that `change` is given, as in "DELETE /runs/:id". They're checked when the
// program is built, against the caller W and the handler's inputs A, so a `:name` that nothing
// reads doesn't compile.
pub type CheckedRoute<W: Writer, A> { planned: read http.Planned<Writes, W.By> }

// This lets a string literal stand for one. The trait fixes the names `plan` and `fill`, which have
// nothing to do with a race plan, and only the compiler calls them.
pub CheckedRoute<W: Writer, A: record of Input> is FromLiteral<()> {
  // Checks the literal's text, which is all in the first piece since it can't be interpolated.
  fn plan(pieces: [Str], _known: [type_parts.Nothing?]) -> http.Planned<Writes, W.By>
      fails type_parts.Refused {
    (for_handler, for_caller) = (http.taken_by<A>, http.taken_by<W.Given>)
    http.plan<Writes, Person, W.By>(pieces[0], W.checks, for_handler, for_caller, W.role)
  }

  // Makes the literal's value from what `plan` returned.
  fn fill(planned: http.Planned<Writes, W.By>, .._holes: ()) -> CheckedRoute<W, A> {
    CheckedRoute { planned }
  }
}
