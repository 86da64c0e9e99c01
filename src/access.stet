// Who is calling, and which rows they may reach. A statement takes each table from one of these
// functions, so a handler can't forget a check. Anyone may read the wiki itself.

import json { Json }
import keys
import sql { Row, Rows }
import server/auth
import server/http
import server/row_ids
import server/tables
import server/verbs

// ## Callers

// In order of rank, since the library knows a role by its number.
pub type Role = editor | moderator | admin
pub Role is Json
pub Role is Row

// Each of these includes the ranks above it.
pub type Editor = http.SignedIn<Text>
pub type Moderator = http.Staff<Text>
pub type Admin = verbs.HasRole<Text, 2>

// A migration adds this account, which is the only admin.
const admin_id: Str = "1"

data TokenOwner is Row { id: Int, role: Role }

// The admin's token is a setting. Every other is stored, as its hash.
pub fn sign_in(request: http.SignInRequest, admin_token: keys.Key) -> auth.SignIn<Text> {
  proof = auth.verify_key("ADMIN_TOKEN", request.bearer(), admin_token) catch e {
    return auth.key_unavailable(e)
  }

  if proof is not none {
    return auth.by_proof_lookup(proof, _ => :found(copy admin_id, Int(Role.admin)))
  }

  auth.by_hash(request.bearer(), hash => {
    owner = Accounts.whole().find_by_token<TokenOwner>("token_hash", hash) else return :unknown
    :found("{owner.id}", Int(owner.role))
  })
}

pub fn account_id(caller_id: Str) -> Int {
  caller_id.to_int() else panic("sign_in gives each caller their account's id")
}

// The wiki is shared, so no table's rows have a single owner.
pub type Writable<T> = sql.Writable<T, sql.Everyone>

// ## Accounts

pub type Accounts {}
Accounts is tables.Shared { name = "account" }

pub data AccountName is Row { id: Int, name: Text }

pub fn account_names() -> Rows<AccountName> { "select id, name from {Accounts.rows()}" }

// The admin's own account is out of reach, so it can't be demoted or be given a second token.
pub fn accounts_to_manage(_: Admin) -> Writable<Accounts> {
  Accounts.rows().restrict_to("role <> 'admin'")
}

// ## Patches

pub type Patches {}
Patches is tables.Shared { name = "patch" }

pub Patches is row_ids.Table {
  Key = Int
  fn column() -> row_ids.Column { Patches.whole().ids_in("id") }
}

pub fn patches() -> Rows<Patches> { Patches.rows().read_only() }
pub fn patches_to_manage(_: Moderator) -> Writable<Patches> { Patches.rows() }

pub type RemovedPatches {}

RemovedPatches is tables.Shared {
  name = "removed_patch"
  fixed = ["id", "version"]
}

pub fn removed_patches() -> Rows<RemovedPatches> { RemovedPatches.rows().read_only() }
pub fn removed_patches_to_add(_: Moderator) -> Writable<RemovedPatches> { RemovedPatches.rows() }

// ## Items and their statistics

pub type Items {}

Items is tables.Shared {
  name = "item"
  fixed = ["slug"]
}

pub Items is row_ids.Table {
  Key = Int
  fn column() -> row_ids.Column { Items.whole().ids_in("id") }
}

pub fn items() -> Rows<Items> { Items.rows().read_only() }
pub fn items_to_add(_: Editor) -> Writable<Items> { Items.rows() }
pub fn items_to_manage(_: Moderator) -> Writable<Items> { Items.rows() }

pub type Statistics {}

Statistics is tables.Shared {
  name = "statistic"
  fixed = ["item_id", "slug"]
}

pub Statistics is row_ids.Table {
  Key = Int
  fn column() -> row_ids.Column { Statistics.whole().ids_in("id") }
}

pub fn statistics() -> Rows<Statistics> { Statistics.rows().read_only() }
pub fn statistics_to_add(_: Editor) -> Writable<Statistics> { Statistics.rows() }
pub fn statistics_to_manage(_: Moderator) -> Writable<Statistics> { Statistics.rows() }

// ## Reports

pub type Reports {}
Reports is tables.Shared { name = "report" }

pub fn reports() -> Rows<Reports> { Reports.rows().read_only() }

pub fn own_reports(editor: Editor) -> Writable<Reports> {
  Reports.rows().restrict_to("author_id = {account_id(editor.id)}")
}

pub fn reports_to_rule_on(_: Moderator) -> Writable<Reports> {
  Reports.rows().restrict_to("state <> 'withdrawn'")
}

// ## Rulings

pub type Rulings {}
Rulings is tables.Shared { name = "ruling" }

pub fn rulings() -> Rows<Rulings> { Rulings.rows().read_only() }

pub fn own_rulings(moderator: Moderator) -> Writable<Rulings> {
  Rulings.rows().restrict_to("moderator_id = {account_id(moderator.id)}")
}

// ## Patch notes

pub type Changes {}
Changes is tables.Shared { name = "noted_change" }

pub fn changes() -> Rows<Changes> { Changes.rows().read_only() }
pub fn changes_to_manage(_: Moderator) -> Writable<Changes> { Changes.rows() }

// ## Guides

pub type Guides {}

Guides is tables.Shared {
  name = "guide"
  fixed = ["author_id"]
}

pub fn guides() -> Rows<Guides> { Guides.rows().read_only() }

pub fn own_guides(editor: Editor) -> Writable<Guides> {
  Guides.rows().restrict_to("author_id = {account_id(editor.id)}")
}

pub fn guides_to_edit(editor: Editor) -> Writable<Guides> {
  if editor.role >= Int(Role.moderator) { Guides.rows() } else { own_guides(editor) }
}

pub type Citations {}
Citations is tables.Shared { name = "citation" }

pub fn citations() -> Rows<Citations> { Citations.rows().read_only() }

pub fn citations_to_edit(editor: Editor) -> Writable<Citations> {
  Citations.rows()
    .restrict_to("citation.guide_id in (select guide.id from {guides_to_edit(editor)})")
}
