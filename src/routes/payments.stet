// The county records each payment towards a pit's deposit, and cancels any that's wrong.
import error
import format
import json { Json }
import unicode
import server/http { Created, Later, Reply, Request, Response, SignedIn }
import server/verbs { Verbs }
import ../access
import ../deposit { Amount }
import ../records { Cancellation, Payment, Reason, Reference }
import ../refusal { Refusal }
import ../state { database }
import ./limits
import ./paging { Page, Wanted }

pub fn add_routes(edit router: http.Router<Text>) {
  router.read("GET /pits/:pit_id/payments", list)

  // Both of these copy and check the whole pit, which takes a small part of the usual CPU limit
  // even on the largest site. `cancel` does no more work, and has the higher limit only as a
  // margin: the county must always be able to cancel, or a payment that bounced would go on
  // counting.
  router.write("POST /pits/:pit_id/payments", record_payment)
  router.with(
    limits.whole_site,
    group => group.write("POST /pits/:pit_id/payments/:number/cancel", cancel),
  )
}

// A stored reference may be older than this rule, so it isn't part of `Reference`.
type NewReference = Reference where is_legible(it), "can't be blank, or have an invisible character"

fn is_legible(reference: Str) -> Bool {
  not unicode.trim(reference).is_empty() and not reference.chars.any(is_invisible)
}

fn is_invisible(character: Char) -> Bool { unicode.category(character) is :control | :format }

// References with the same key are taken for the same payment.
fn key_of(reference: Str) -> Text {
  var visible = ""
  for character in reference.chars {
    if not is_invisible(character) { visible.push_char(character) }
  }

  unicode.name_key(visible)
}

data NewPayment is Json { amount: Amount, reference: NewReference }
data Receipt is Json { number: Int, payment: format.Flat<Payment> }

fn receipt(number: Int, payment: Payment) -> Receipt {
  Receipt { number, payment: format.Flat(payment) }
}

fn record_payment(
  caller: SignedIn<Text>,
  request: Request,
  pit_id: Str,
  new: NewPayment,
) -> Response {
  database.write(request, caller, (state, tx) => {
    viewer = access.writer_for(state, tx, pit_id, :county)

    // Money that's counted twice would seem to cover work that it doesn't.
    key = key_of(new.reference)
    for row in state.payments.all().under(viewer.pit_id()) {
      if key_of(viewer.open(row.value()).reference) == key
          and not viewer.has_record(state.cancellations, row.key().1) {
        fail Refusal.duplicate_payment.to_error()
      }
    }

    viewer.change_pit(edit state, pit => pit.receive(new.amount))
    payment = Payment { amount: new.amount, reference: new.reference, signed: access.signature(tx) }
    Created(receipt(viewer.add_record(edit state.payments, payment), payment)).respond()
  })
}

data NewCancellation is Json { reason: Reason }
data Notice is Json { payment: Int, amount: Amount, cancellation: format.Flat<Cancellation> }

fn cancel(
  caller: SignedIn<Text>,
  request: Request,
  pit_id: Str,
  number: Int,
  body: Later<NewCancellation>,
) -> Response {
  database.write(request, caller, (state, tx) => {
    viewer = access.writer_for(state, tx, pit_id, :county)
    cancellation = Cancellation { reason: body.read().reason, signed: access.signature(tx) }
    amount = error.found(viewer.record(state.payments, number)).amount
    if viewer.has_record(state.cancellations, number) { fail Refusal.already_cancelled.to_error() }

    viewer.change_pit(edit state, pit => pit.cancel_payment(amount))
    viewer.add_record_as(edit state.cancellations, number, cancellation)
    Created(Notice { payment: number, amount, cancellation: format.Flat(cancellation) }).respond()
  })
}

data Entry { receipt: format.Flat<Receipt>, cancelled: Cancellation? }
Entry is Json { writes_null = true }

fn list(caller: SignedIn<Text>, request: Request, pit_id: Str, wanted: Wanted) -> Page<Entry> {
  database.read(request, state => {
    viewer = access.viewer_for(state, caller, pit_id)
    paging.page(viewer, state.payments, wanted, (number, payment) => {
      Entry {
        receipt: format.Flat(receipt(number, payment)),
        cancelled: viewer.record(state.cancellations, number),
      }
    })
  })
}
