// Who is calling, and which rows they may reach. A statement takes each table from one of these
// functions, so a handler can't forget the rule.

import error
import json { Json }
import keys
import sql { Row }
import server/auth
import server/db { Tx }
import server/http { SignedIn, Staff }
import server/row_ids { Id }
import server/tables
import server/verbs
import ./fields { ClassYear }
import ./views { Profile }

// ## Callers

// In order of rank, since the library knows a role by its number.
pub type Role = volunteer | staff
pub Role is Json
pub Role is Row

// The first migration adds this account, which is staff.
pub const admin_id = 1

// Who signed in, and with which stored token. The admin's token is a setting, so it has no hash.
pub type Login { account_id: Int, token_hash: [u8; 32]? }

data TokenOwner is Row { id: Int, role: Role }

pub fn sign_in(request: http.SignInRequest, admin_token: keys.Key) -> auth.SignIn<Login> {
  proof = auth.verify_key("ADMIN_TOKEN", request.bearer(), admin_token) catch e {
    return auth.key_unavailable(e)
  }

  if proof is not none {
    admin = Login { account_id: admin_id, token_hash: none }
    return auth.by_proof_lookup_with_id(proof, _ => :found(admin, Int(Role.staff)), id_as_text)
  }

  auth.by_hash_with_id(request.bearer(), find_token, id_as_text)
}

fn find_token(hash: [u8; 32]) -> auth.LookupResult<Login> {
  owner = Accounts.whole().find_by_token<TokenOwner>("token_hash", hash) else return :unknown
  :found(Login { account_id: owner.id, token_hash: hash }, Int(owner.role))
}

fn id_as_text(login: Login) -> Text { "{login.account_id}" }

// Anyone whose token is good in this transaction. Only a volunteer has a class, which a constraint
// makes sure of.
pub check User { pub readonly id: Int, pub readonly class_year: ClassYear? }

data Identity is Row { id: Int, class_year: ClassYear? }

// `sign_in` runs when a request's headers arrive, and the token may be revoked before its body
// does.
fn identify(edit tx: Tx, login: Login) -> Identity {
  hash = login.token_hash else return Identity { id: admin_id, class_year: none }
  tx.find<Identity>(Accounts.rows().where("token_hash = {hash}"), login.account_id)
    else fail error.new(401, "sign in to do this")
}

pub User is verbs.Caller<Login> {
  checks = []
  fn admit(take by: SignedIn<Login>, _given: (), edit tx: Tx) -> User {
    identity = identify(edit tx, by.id)
    User { id: identity.id, class_year: identity.class_year }
  }
}

pub fn User.is_staff(self) -> Bool { @class_year is none }

pub check Volunteer { pub readonly user: User, pub readonly class_year: ClassYear }

pub Volunteer is verbs.Caller<Login> {
  checks = ["volunteer"]
  fn admit(take by: SignedIn<Login>, _given: (), edit tx: Tx) -> Volunteer {
    identity = identify(edit tx, by.id)
    class_year = identity.class_year else fail error.forbidden("only a volunteer may do that")
    Volunteer { user: User { id: identity.id, class_year }, class_year }
  }
}

pub check StaffUser { pub readonly user: User }

pub StaffUser is verbs.Caller<Login> {
  checks = ["staff"]
  fn admit(take by: Staff<Login>, _given: (), edit tx: Tx) -> StaffUser {
    StaffUser { user: User { id: identify(edit tx, by.id).id, class_year: none } }
  }
}

// ## Tables

pub type Accounts {}

Accounts is tables.Shared {
  name = "account"
  fixed = ["role"]
}

pub Accounts is row_ids.Table {
  Key = Int
  fn column() -> row_ids.Column { Accounts.whole().ids_in("id") }
}

pub fn accounts(_: StaffUser) -> sql.Writable<Accounts, sql.Everyone> { Accounts.rows() }

pub type Alumni {}
Alumni is tables.Shared { name = "alumnus" }

pub Alumni is row_ids.Table {
  Key = Int
  fn column() -> row_ids.Column { Alumni.whole().ids_in("id") }
}

// Staff see everyone, and a volunteer only their own class. Merged duplicates are left out.
// package.stet keeps this for the query that shows a reservation's address.
pub fn User.alumni_with_addresses(self) -> sql.Rows<Alumni> {
  rows = Alumni.rows().where("merged_into is null").read_only()
  if @class_year is some(year) { rows.where("class_year = {year}") } else { rows }
}

// The same people. For a volunteer every address is null, so no search or order can depend on one.
pub fn User.alumni(self) -> sql.Rows<Profile> {
  """
    select id, name, class_year, allows_call, allows_email, allows_letter,
      case when {@is_staff()} then phone end as phone,
      case when {@is_staff()} then email end as email,
      case when {@is_staff()} then postal end as postal
    from {@alumni_with_addresses()}
    """
}

// Returns the id of the person whom a record's id names, which differs if the record was merged
// into another. Fails with 404 if the user may not see them.
pub fn User.person_id(self, edit tx: Tx, record_id: Int) -> Int {
  error.found(tx.one<Int>("""
    select id from {@alumni()}
    where id = (select coalesce(merged_into, id) from {Alumni.rows()} where id = {record_id})
    """))
}

pub fn alumni_for_staff(_: StaffUser) -> sql.Writable<Alumni, sql.Everyone> { Alumni.rows() }

pub type Campaigns {}

Campaigns is tables.Shared {
  name = "campaign"
  fixed = ["channels"]
}

pub Campaigns is row_ids.Table {
  Key = Int
  fn column() -> row_ids.Column { Campaigns.whole().ids_in("id") }
}

pub fn campaigns() -> sql.Rows<Campaigns> { Campaigns.rows().read_only() }

pub fn campaigns_for_staff(_: StaffUser) -> sql.Writable<Campaigns, sql.Everyone> {
  Campaigns.rows()
}

// This table always has one row.
pub type CapRow {}
CapRow is tables.Shared { name = "cap" }

pub fn cap() -> sql.Rows<CapRow> { CapRow.rows().read_only() }

pub fn cap_for_staff(_: StaffUser) -> sql.Writable<CapRow, sql.Everyone> { CapRow.rows() }

// This table always has one row.
pub type QuotaRow {}
QuotaRow is tables.Shared { name = "quota" }

pub fn quota() -> sql.Rows<QuotaRow> { QuotaRow.rows().read_only() }

pub fn quota_for_staff(_: StaffUser) -> sql.Writable<QuotaRow, sql.Everyone> { QuotaRow.rows() }

pub type Reservations {}

Reservations is tables.Shared {
  name = "reservation"
  fixed = [
    "campaign_id", "volunteer_id", "class_year", "channel", "granted_address", "created_at",
    "expires_at",
  ]
}

// Staff reach every reservation, and a volunteer only their own.
pub fn User.reservations(self) -> sql.Writable<Reservations, sql.Everyone> {
  if @is_staff() { Reservations.rows() } else { Reservations.rows().where("volunteer_id = {@id}") }
}

pub type Choices {}
Choices is tables.Shared { name = "consent_choice" }

// Staff reach every consent choice, and a volunteer only those that they recorded.
pub fn User.choices(self) -> sql.Writable<Choices, sql.Everyone> {
  if @is_staff() { Choices.rows() } else { Choices.rows().where("recorded_by = {@id}") }
}

pub type Contacts {}
Contacts is tables.Shared { name = "contact" }

pub Contacts is row_ids.Table {
  Key = Int
  fn column() -> row_ids.Column { Contacts.whole().ids_in("id") }
}

// Staff reach every contact, and a volunteer only their own.
pub fn User.contacts(self) -> sql.Writable<Contacts, sql.Everyone> {
  if @is_staff() { Contacts.rows() } else { Contacts.rows().where("volunteer_id = {@id}") }
}

// ## Everyone's rows
// The rules need these, whoever is calling. package.stet lets only src/people use them.

pub fn all_alumni() -> sql.Writable<Alumni, sql.Everyone> { Alumni.rows() }
pub fn all_reservations() -> sql.Writable<Reservations, sql.Everyone> { Reservations.rows() }
pub fn all_contacts() -> sql.Rows<Contacts> { Contacts.rows().read_only() }
