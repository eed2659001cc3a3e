// What the shop owes each payment for cancelled goods. The service moves no money.
import error
import format { Flat }
import json { Json }
import sql { Row }
import server/db { Page, Tx }
import server/http { Noted }
import server/verbs { Verbs }
import ./access { Agent, Shop, Viewer }
import ./cancelled_units { Cancelled }
import ./ids
import ./lists { Paging }
import ./names { Name }
import ./requests { NoQuery }

pub fn add_routes(edit router: http.Router<Text>) {
  router.query("GET /refunds", list)
  router.change_then("POST /refunds/:id/paid", mark_paid, show_paid)
}

// ## Working out what's owed

// `position` is the payment's place in its purchase, since two payments may share a reference.
pub data Owed { purchase_id: Int, position: Int, amount: Int }

// Returns what each payment paid for these units, by purchase and then by payment.
pub fn owed(gone: [Cancelled]) -> List<Owed> {
  // Each refund is for just what its payment paid for them.
  claim every refund in result {
    refund.amount > 0 and refund.amount == paid_for(gone, refund.purchase_id, refund.position)
  }

  // No payment that paid anything toward them is left out.
  claim every purchase_id: Int, position: Int {
    if paid_for(gone, purchase_id, position) > 0 {
      any refund in result {
        refund.purchase_id == purchase_id and refund.position == position
      }
    }
  }

  // They're in order, and no payment is refunded twice.
  claim every j in 0..result.size {
    every i in 0..j {
      (result[i].purchase_id, result[i].position) < (result[j].purchase_id, result[j].position)
    }
  }

  var paid = Map<(Int, Int), Int>()
  for at, each in gone {
    invariant every _, amount in paid { amount > 0 }
    invariant every id: Int, i: Int { (paid.get((id, i)) else 0) == paid_for(gone[..at], id, i) }

    for position, cents in each.portion.payments {
      invariant every _, amount in paid { amount > 0 }
      invariant every id: Int, i: Int {
        (paid.get((id, i)) else 0)
          == paid_for(gone[..at], id, i)
            + if id == each.purchase_id and 0 <= i < position {
              each.portion.payments[i]
            } else {
              0
            }
      }

      if cents > 0 { paid.get_or_insert((each.purchase_id, position), 0) += cents }
    }
  }

  paid.keys().sorted().map(payment => {
    Owed { purchase_id: payment.0, position: payment.1, amount: paid[payment] }
  })
}

spec fn paid_for(gone: [Cancelled], purchase_id: Int, position: Int) -> Int {
  gone.sum(each => {
    if each.purchase_id == purchase_id { each.portion.payments.get(position) else 0 } else { 0 }
  })
}

// ## Saving and showing them

pub type Status = due | paid
pub Status is Json
pub Status is Row

data NewRefund is Row { public_id: Int, cancellation_id: Int, position: Int, amount: Int }

// Refunds are listed in the order that they're added.
pub fn add(edit tx: Tx, agent: Agent, cancellation_id: Int, due: [Owed]) {
  for purchase_id, same in due.group_by(each => each.purchase_id) {
    new = same.map(each => NewRefund {
      public_id: ids.random(),
      cancellation_id,
      position: each.position,
      amount: each.amount,
    })

    _ = tx.insert_all(access.refunds(agent.viewer).under_parent(purchase_id), new)
  }
}

// All that a preview shows of a refund.
pub data Terms is Json, Row {
  purchase: Text,
  payment: Text,
  currency: Text,
  amount: Int,
  status: Status,
}

// `reference` is the shop's own, once it has paid.
pub data Refund is Json { id: Int, terms: Flat<Terms>, reference: Text? }

data Stored is Row { id: Int, terms: Terms, reference: Text?, customer: Text }

pub fn of_cancellation(edit tx: Tx, agent: Agent, cancellation_id: Int) -> List<Refund> {
  rows = access.refunds(agent.viewer).where("cancellation_id = {cancellation_id}")
  load(edit tx, agent.viewer, rows.read_only())
}

// Oldest first.
fn load(edit tx: Tx, viewer: Viewer, rows: sql.Rows<access.Refunds>) -> List<Refund> {
  found = tx.all<Stored>("""
    select refund.public_id as id, purchase.number as purchase, payment.reference as payment,
      purchase.currency, refund.amount, refund.status, refund.reference, purchase.customer
    from {rows}
    join {access.purchases(viewer)} on purchase.id = refund.purchase_id
    join {access.payments(viewer)}
      on payment.purchase_id = refund.purchase_id and payment.position = refund.position
    order by refund.id
    """)
  for stored in found { viewer.check_sees(stored.customer) }
  found.map(stored => Refund {
    id: stored.id,
    terms: Flat(stored.terms),
    reference: stored.reference,
  })
}

fn find(edit tx: Tx, viewer: Viewer, id: Int) -> Refund? {
  load(edit tx, viewer, access.refunds(viewer).where("public_id = {id}").read_only()).first()
}

// An empty value is refused, since ignoring it would list more than was asked for.
data Filter { status: Status?, purchase: Name? }
Filter is http.Query { null_is_none = false }

data Listed is Row { id: Int, public_id: Int }

fn list(
  viewer: Viewer,
  edit tx: Tx,
  request: http.Request,
  filter: Filter,
  paging: Paging,
) -> Page<Refund> {
  lists.check_query<Filter>(request)
  var rows = access.refunds(viewer)
  if filter.status is some(status) { rows = rows.where("status = {status}") }
  if filter.purchase is some(number) {
    purchases = access.purchases(viewer).where("number = {number}")
    rows = rows.where("purchase_id in (select purchase.id from {purchases})")
  }

  page = lists.page<Listed, access.Refunds>(
    edit tx,
    rows.read_only(),
    paging.page(),
    cursor_of: listed => "{listed.public_id}",
    id_of: (same, cursor) => row_id(edit same, viewer, cursor),
  )
  row_ids = page.items.map(listed => listed.id)
  items = load(edit tx, viewer, access.refunds(viewer).where("id = any({row_ids})").read_only())
  Page { items, next: page.next }
}

// This ignores the list's filter, since a page's last refund may have been paid since.
fn row_id(edit tx: Tx, viewer: Viewer, cursor: Str) -> Int? {
  tx.one<Int>("select id from {access.refunds(viewer)} where public_id = {try cursor.to_int()}")
}

data Paid is Json { reference: Name }

pub fn mark_paid(shop: Shop, edit tx: Tx, id: Int, _query: NoQuery, paid: Paid) -> Noted<(), Int> {
  refund = error.found(find(edit tx, shop.viewer, id))
  if refund.terms.value.status == :due {
    tx.must_change("""
      update {access.refunds(shop.viewer)} set status = 'paid', reference = {paid.reference}
      where public_id = {id}
      """)
  } else if refund.reference != paid.reference {
    fail error.conflict("the refund was paid under another reference", code: "already_refunded")
  }

  Noted { note: (), reply: id }
}

fn show_paid(shop: Shop, edit tx: Tx, id: Int) -> Refund? { find(edit tx, shop.viewer, id) }

pub data Sums is Json, Row { refund_due: Int, refunded: Int }

// Adds up the refunds of each of a purchase's payments, by position.
pub fn sums(edit tx: Tx, viewer: Viewer, purchase_id: Int) -> List<Sums> {
  tx.all<Sums>("""
    select
      coalesce(sum(refund.amount) filter (where refund.status = 'due'), 0)::bigint as refund_due,
      coalesce(sum(refund.amount) filter (where refund.status = 'paid'), 0)::bigint as refunded
    from {access.payments(viewer)} left join {access.refunds(viewer)}
      on refund.purchase_id = payment.purchase_id and refund.position = payment.position
    where payment.purchase_id = {purchase_id} group by payment.position order by payment.position
    """)
}
