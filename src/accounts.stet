// Staff add accounts, and hand out their tokens.
import error
import json { Json }
import sql { Row }
import server/db { Tx }
import server/http { Created, Staff }
import server/row
import server/row_ids { Id }
import server/verbs { Verbs }
import ./access { Accounts, Role }
import ./fields { ClassYear, Name }

pub fn add_routes(edit router: http.Router<Text>) { router.change("POST /accounts", add_account) }

data NewAccount is Json { name: Name, role: Role, class_year: ClassYear? }
data Account is Json, Row { id: Id<Accounts>, name: Text, role: Role, class_year: ClassYear? }

fn add_account(staff: Staff<Text>, edit tx: Tx, new: NewAccount) -> Created<Account> {
  error.check(
    (new.role is :volunteer) == (new.class_year is not none),
    "a volunteer needs a class_year, and staff can't have one",
  )

  Created(row.required(tx.execute_one<Account>("""
    insert into {access.accounts(staff)} (name, role, class_year)
    values ({new.name}, {new.role}, {new.class_year}) returning *
    """)))
}
