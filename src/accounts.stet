// Staff add and correct accounts, and hand out their tokens.
import error
import json { Json }
import sql { Row }
import server/auth
import server/db { Db, Page, Tx }
import server/http { Created }
import server/row
import server/row_ids { Id }
import server/verbs { Verbs }
import ./access { Accounts, Login, Role, StaffUser }
import ./fields { ClassYear, Name, Paging }
import ./people/reviewing
import ./queries

pub fn add_routes(edit router: http.Router<Login>) {
  queries.add(edit router, "GET /accounts", list_accounts)
  router.change("POST /accounts", add_account)
  router.change("PATCH /accounts/:id", correct_account)

  // A token is never stored, so a retry can't be sent the same one. It gets a new one.
  router.change("POST /accounts/:id/token", replace_token, key: :ignored)
  router.change("DELETE /accounts/:id/token", revoke_token)
}

data NewAccount is Json { name: Name, role: Role, class_year: ClassYear? }
data Account is Json, Row { id: Id<Accounts>, name: Text, role: Role, class_year: ClassYear? }

data Listed is Json, Row {
  id: Id<Accounts>,
  name: Text,
  role: Role,
  class_year: ClassYear?,
  has_token: Bool,
  token_issued_by: Int?,  // A token from before issuers were recorded has none.
}

fn listing(caller: StaffUser) -> sql.Rows<Listed> {
  """
    select id, name, role, class_year, token_issued_by,
      token_hash is not null or id = {access.admin_id} as has_token
    from {access.accounts(caller)}
    """
}

fn list_accounts(caller: StaffUser, edit tx: Tx, paging: Paging) -> Page<Listed> {
  tx.page<Listed>(listing(caller), "id", paging.page())
}

fn check_class(role: Role, class_year: ClassYear?) {
  error.check(
    (role is :volunteer) == (class_year is not none),
    "a volunteer needs a class_year, and staff can't have one",
  )
}

fn add_account(caller: StaffUser, edit tx: Tx, new: NewAccount) -> Created<Account> {
  check_class(new.role, new.class_year)
  Created(row.required(tx.execute_one<Account>("""
    insert into {access.accounts(caller)} (name, role, class_year)
    values ({new.name}, {new.role}, {new.class_year}) returning *
    """)))
}

// All that a correction can change.
data Details is Json, Row { name: Name, class_year: ClassYear? }
data Editable is Row { id: Int, role: Role, details: Details }

data Corrected is Json { account: Listed, cancelled_reservations: List<Int> }

fn correct_account(
  caller: StaffUser,
  edit tx: Tx,
  id: Int,
  patch: http.Patch<Details>,
) -> Corrected {
  // Reservations are cancelled exactly when the class that's saved is a new one.
  claim if succeeds {
    any Tx.save<Accounts, sql.Everyone, Editable>(_, _, found, saved) returned _ {
      if saved.details.class_year == found.details.class_year {
        reviewing.cancel_all never called
      } else {
        reviewing.cancel_all(_, _, :other_class) returned result.cancelled_reservations
      }
    }
  }

  // Apart from that, it writes only the account's name and class.
  claim before Tx.save<Accounts, sql.Everyone, Editable>(_, _, found, saved) {
    saved.id == found.id and saved.role == found.role
  }

  claim Tx.save.calls.size <= 1
  claim never uses Db.write except [Tx.save, reviewing.cancel_all]

  rows = access.accounts(caller)
  was = error.found(tx.find<Editable>(rows, id))
  details = patch.applied_to(was.details)
  check_class(was.role, details.class_year)
  tx.save(rows, was, Editable { ..was, details })

  // Everyone whom they hold is in the class that they've left.
  cancelled_reservations = if details.class_year != was.details.class_year {
    reviewing.cancel_all(
      edit tx,
      caller.user.reservations().where("volunteer_id = {id}"),
      :other_class,
    )
  } else {
    []
  }

  Corrected { account: row.required(tx.find<Listed>(listing(caller), id)), cancelled_reservations }
}

// The account's last token stops working.
fn replace_token(caller: StaffUser, edit tx: Tx, id: Int) -> http.Response {
  token = auth.new_token()
  set_token(edit tx, caller, id, token.hash)
  http.json_with_token(201, "token", token)
}

fn revoke_token(caller: StaffUser, edit tx: Tx, id: Int) { set_token(edit tx, caller, id, none) }

fn set_token(edit tx: Tx, caller: StaffUser, id: Int, hash: [u8; 32]?) {
  if id == access.admin_id {
    fail error.conflict(
      "that account's token is ADMIN_TOKEN, so change that setting and restart",
      code: "token_is_a_setting",
    )
  }

  issuer = hash.map(_ => caller.user.id)
  tx.must_change("""
    update {access.accounts(caller)} set token_hash = {hash}, token_issued_by = {issuer}
    where id = {id}
    """)
}
