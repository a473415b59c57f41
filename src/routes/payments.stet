// The county records each payment that it receives towards a pit's deposit.
import error
import format
import json { Json }
import unicode
import server/http { Created, Reply, Request, Response, SignedIn }
import server/verbs { Verbs }
import ../access
import ../deposit { Amount }
import ../records { Payment, Reference }
import ../state { database }
import ./paging { Page, Wanted }

pub fn add_routes(edit router: http.Router<Text>) {
  router.read("GET /pits/:pit_id/payments", list)
  router.write("POST /pits/:pit_id/payments", record_payment)
}

// A stored reference may be older than this rule, so it isn't part of `Reference`.
type NewReference = Reference where is_legible(it), "can't be blank, or have an invisible character"

fn is_legible(reference: Str) -> Bool {
  not unicode.trim(reference).is_empty() and not reference.chars.any(is_invisible)
}

fn is_invisible(character: Char) -> Bool { unicode.category(character) is :control | :format }

// References with the same key are taken for the same payment.
fn key_of(reference: Str) -> Text {
  var visible = ""
  for character in reference.chars {
    if not is_invisible(character) { visible.push_char(character) }
  }

  unicode.name_key(visible)
}

data NewPayment is Json { amount: Amount, reference: NewReference }
data Receipt is Json { number: Int, payment: format.Flat<Payment> }

fn receipt(number: Int, payment: Payment) -> Receipt {
  Receipt { number, payment: format.Flat(payment) }
}

fn record_payment(
  caller: SignedIn<Text>,
  request: Request,
  pit_id: Str,
  new: NewPayment,
) -> Response {
  database.write(request, caller, (state, tx) => {
    viewer = access.writer_for(state, tx, pit_id, :county)

    // Money that's counted twice would seem to cover work that it doesn't.
    key = key_of(new.reference)
    for row in state.payments.all().under(pit_id) {
      if key_of(viewer.open(row.value()).reference) == key {
        fail error.conflict("that payment is recorded already", code: "duplicate_payment")
      }
    }

    viewer.change_pit(edit state, pit => pit.receive(new.amount))
    payment = Payment { amount: new.amount, reference: new.reference, signed: access.signature(tx) }
    Created(receipt(viewer.add_record(edit state.payments, payment), payment)).respond()
  })
}

fn list(caller: SignedIn<Text>, request: Request, pit_id: Str, wanted: Wanted) -> Page<Receipt> {
  database.read(request, state => {
    paging.page(access.viewer_for(state, caller, pit_id), state.payments, wanted, receipt)
  })
}
