// Who is calling, and which rows they may reach. A statement takes each table from one of these
// functions, so a handler can't forget whose rows it's reading.

import error
import json { Json }
import keys
import sql { Row }
import server/auth
import server/db { Tx }
import server/http { SignedIn, Staff }
import server/row
import server/tables
import server/verbs

// ## Callers

// The library knows a role by its number, and takes the last for its `Staff`.
pub type Role = shopper | warehouse | agent | shop | admin
pub Role is Json
pub Role is Row

// The first migration adds this account.
pub const first_admin_id = 1

data TokenOwner is Row { id: Int, role: Role }

// The first admin's token is a setting. Every other is stored, as its hash.
pub fn sign_in(request: http.SignInRequest, admin_token: keys.Key) -> auth.SignIn<Text> {
  proof = auth.verify_key("ADMIN_TOKEN", request.bearer(), admin_token) catch e {
    return auth.key_unavailable(e)
  }

  if proof is not none {
    return auth.by_proof_lookup(proof, _ => :found("{first_admin_id}", Int(Role.admin)))
  }

  auth.by_hash(request.bearer(), hash => {
    owner = Accounts.whole().find_by_token<TokenOwner>("token_hash", hash) else return :unknown
    :found("{owner.id}", Int(owner.role))
  })
}

// Anyone who's signed in. A shopper has a `customer`, and reaches only that customer's rows.
pub check Viewer { pub account_id: Int, customer: Text? }

pub Viewer is verbs.Caller<Text> {
  checks = ["own orders, or any for staff"]
  may_write = false
  fn admit(take by: SignedIn<Text>, _given: (), edit tx: Tx) -> Viewer { viewer_of(by, edit tx) }
}

pub spec fn Viewer.may_see(self, customer: Str) -> Bool {
  if @customer is some(own) { own == customer } else { true }
}

// A proof can't see which rows a statement finds, so each order and purchase that's read is
// checked.
pub fn Viewer.check_sees(self, customer: Str) {
  claim @may_see(customer)

  if @customer is some(own) and own != customer { panic("a viewer only reads their own rows") }
}

data Account is Row { id: Int, customer: Text? }

fn viewer_of(by: SignedIn<Text>, edit tx: Tx) -> Viewer {
  // A viewer with no customer reaches every row.
  claim if succeeds and by.role == Int(Role.shopper) { result.customer is not none }

  account = row.required(tx.one<Account>("select * from {Accounts.readable(by.owner())}"))
  if by.role == Int(Role.shopper) and account.customer is none { panic("a shopper has a customer") }
  Viewer { account_id: account.id, customer: account.customer }
}

// No role includes another, so the admin can't record, move or pick goods.
fn viewer_in(role: Role, by: SignedIn<Text>, edit tx: Tx) -> Viewer {
  if by.role != Int(role) { fail error.forbidden() }
  viewer_of(by, edit tx)
}

// The shop's own system, which records purchases and pays refunds.
pub check Shop { pub viewer: Viewer }

pub Shop is verbs.Caller<Text> {
  checks = ["shop"]
  fn admit(take by: SignedIn<Text>, _given: (), edit tx: Tx) -> Shop {
    Shop { viewer: viewer_in(:shop, by, edit tx) }
  }
}

// A support agent, who moves lines between orders, and cancels them.
pub check Agent { pub viewer: Viewer }

pub Agent is verbs.Caller<Text> {
  checks = ["agent"]
  fn admit(take by: SignedIn<Text>, _given: (), edit tx: Tx) -> Agent {
    Agent { viewer: viewer_in(:agent, by, edit tx) }
  }
}

// One of the warehouse staff, who locks lines and ships orders.
pub check Picker { pub viewer: Viewer }

pub Picker is verbs.Caller<Text> {
  checks = ["warehouse"]
  fn admit(take by: SignedIn<Text>, _given: (), edit tx: Tx) -> Picker {
    Picker { viewer: viewer_in(:warehouse, by, edit tx) }
  }
}

// ## Tables

pub type Accounts {}

Accounts is tables.OfMember {
  name = "account"
  member_column = "id"
}

pub fn accounts(admin: Staff<Text>) -> sql.Writable<Accounts, sql.Everyone> {
  Accounts.whole().for_staff(admin)
}

pub type Purchases {}

Purchases is tables.Shared {
  name = "purchase"
  fixed = ["number", "customer", "currency"]
}

pub fn purchases(viewer: Viewer) -> sql.Writable<Purchases, sql.Everyone> {
  customer = viewer.customer else return Purchases.rows()
  Purchases.rows().where("customer = {customer}")
}

pub type Orders {}

Orders is tables.Shared {
  name = "orders"
  fixed = ["number", "customer", "currency"]
}

pub fn orders(viewer: Viewer) -> sql.Writable<Orders, sql.Everyone> {
  customer = viewer.customer else return Orders.rows()
  Orders.rows().where("customer = {customer}")
}

pub type Items {}

Items is tables.OfParent {
  Parent = Purchases
  name = "item"
  parent_column = "purchase_id"
}

pub fn items(viewer: Viewer) -> sql.Writable<Items, sql.Children> {
  Items.under(purchases(viewer).as_parents()).writable()
}

pub type Discounts {}

Discounts is tables.OfParent {
  Parent = Purchases
  name = "discount"
  parent_column = "purchase_id"
}

pub fn discounts(viewer: Viewer) -> sql.Writable<Discounts, sql.Children> {
  Discounts.under(purchases(viewer).as_parents()).writable()
}

pub type Payments {}

Payments is tables.OfParent {
  Parent = Purchases
  name = "payment"
  parent_column = "purchase_id"
}

pub fn payments(viewer: Viewer) -> sql.Writable<Payments, sql.Children> {
  Payments.under(purchases(viewer).as_parents()).writable()
}

pub type Lines {}

Lines is tables.OfParent {
  Parent = Purchases
  name = "line"
  parent_column = "purchase_id"
  mentions = ["item_key", "order_id"]
  may_cross = ["picker_id"]
}

pub fn lines(viewer: Viewer) -> sql.Writable<Lines, sql.Children> {
  tables.any_owner_references<Lines>()  // A line's picker isn't its customer.
  Lines.under(purchases(viewer).as_parents()).writable()
}

pub type Movements {}

Movements is tables.OfParent {
  Parent = Purchases
  name = "movement"
  parent_column = "purchase_id"
  mentions = ["item_key", "from_order", "to_order"]
  may_cross = ["agent_id"]
}

pub fn movements(viewer: Viewer) -> sql.Writable<Movements, sql.Children> {
  tables.any_owner_references<Movements>()  // The agent who moved the goods isn't their customer.
  Movements.under(purchases(viewer).as_parents()).writable()
}

pub type Cancellations {}

Cancellations is tables.OfParent {
  Parent = Orders
  name = "cancellation"
  parent_column = "order_id"
}

pub fn cancellations(viewer: Viewer) -> sql.Writable<Cancellations, sql.Children> {
  Cancellations.under(orders(viewer).as_parents()).writable()
}

pub type CancelledLines {}

CancelledLines is tables.OfParent {
  Parent = Purchases
  name = "cancelled_line"
  parent_column = "purchase_id"
  mentions = ["item_key"]
  may_cross = ["cancellation_id"]
}

pub fn cancelled_lines(viewer: Viewer) -> sql.Writable<CancelledLines, sql.Children> {
  tables.any_owner_references<CancelledLines>()  // A cancellation may span several purchases.
  CancelledLines.under(purchases(viewer).as_parents()).writable()
}

pub type CancelledItems {}

CancelledItems is tables.OfParent {
  Parent = Purchases
  name = "cancelled_item"
  parent_column = "purchase_id"
  mentions = ["item_key"]
}

pub fn cancelled_items(viewer: Viewer) -> sql.Writable<CancelledItems, sql.Children> {
  CancelledItems.under(purchases(viewer).as_parents()).writable()
}

pub type Refunds {}

Refunds is tables.OfParent {
  Parent = Purchases
  name = "refund"
  parent_column = "purchase_id"
  mentions = ["position"]
  may_cross = ["cancellation_id"]
}

pub fn refunds(viewer: Viewer) -> sql.Writable<Refunds, sql.Children> {
  tables.any_owner_references<Refunds>()  // A cancellation may span several purchases.
  Refunds.under(purchases(viewer).as_parents()).writable()
}
