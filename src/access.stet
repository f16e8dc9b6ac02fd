// Who is calling, and which rows they may reach. A statement takes each table from one of these
// functions, so a handler can't forget the rule.

import error
import json { Json }
import keys
import sql { Row }
import server/auth
import server/db { Tx }
import server/http { MaybeStaff, SignedIn }
import server/tables
import server/verbs

// ## Callers

// In order of rank, since the library knows a role by its number.
pub type Role = observer | officer | hydrologist | admin
pub Role is Json
pub Role is Row

// `staff_role` is a hydrologist's.
pub type Hydrologist = http.Staff<Text>

// The admin manages accounts, and may also do all that a hydrologist may.
pub type Admin = verbs.HasRole<Text, 3>
expect Int(Role.admin) == 3

// The first migration adds this account, which is an admin. Its only token is ADMIN_TOKEN.
pub const first_admin_id = 1

data TokenOwner is Row { id: Int, role: Role }

// The admin's token is a setting. Every other is stored, as its hash.
pub fn sign_in(request: http.SignInRequest, admin_token: keys.Key) -> auth.SignIn<Text> {
  proof = auth.verify_key("ADMIN_TOKEN", request.bearer(), admin_token) catch e {
    return auth.key_unavailable(e)
  }

  if proof is not none {
    return auth.by_proof_lookup(proof, _ => :found("{first_admin_id}", Int(Role.admin)))
  }

  auth.by_hash(request.bearer(), hash => {
    owner = Accounts.whole().find_by_token<TokenOwner>("token_hash", hash) else return :unknown
    :found("{owner.id}", Int(owner.role))
  })
}

pub fn account_id(caller: SignedIn<Text>) -> Int {
  caller.id.to_int() else panic("sign_in only gives accounts' ids")
}

// ## Tables

pub type Accounts {}
Accounts is tables.Shared { name = "account" }

pub fn accounts(_: Admin) -> sql.Writable<Accounts, sql.Everyone> { Accounts.rows() }

pub type Catchments {}
Catchments is tables.Shared { name = "catchment" }

pub fn catchments() -> sql.Rows<Catchments> { Catchments.rows().read_only() }

pub fn editable_catchments(_: Hydrologist) -> sql.Writable<Catchments, sql.Everyone> {
  Catchments.rows()
}

// Which observers report for which catchments.
pub type Assignments {}
Assignments is tables.Shared { name = "assignment" }

pub fn assignments(_: Admin) -> sql.Writable<Assignments, sql.Everyone> { Assignments.rows() }

pub type Readings {}
Readings is tables.Shared { name = "reading" }

pub fn readings() -> sql.Rows<Readings> { Readings.rows().read_only() }

// A hydrologist may report for any catchment, so as to fill a gap with an estimate.
pub fn reportable_readings(
  edit tx: Tx,
  user: MaybeStaff<Text>,
  catchment_id: Int,
) -> sql.Writable<Readings, sql.Everyone> {
  if user.staff is none {
    _ = tx.one<Int>("""
      select observer_id from {Assignments.rows()}
      where observer_id = {account_id(user.caller)} and catchment_id = {catchment_id}
      """)
      else fail error.forbidden("you aren't an observer for that catchment")
  }

  Readings.rows().restrict_to("catchment_id = {catchment_id}")
}

pub type SpaceFigures {}
SpaceFigures is tables.Shared { name = "space_figure" }

pub fn space_figures() -> sql.Rows<SpaceFigures> { SpaceFigures.rows().read_only() }

pub fn editable_space_figures(_: Hydrologist) -> sql.Writable<SpaceFigures, sql.Everyone> {
  SpaceFigures.rows()
}

pub type Releases {}
Releases is tables.Shared { name = "release" }

pub fn releases() -> sql.Rows<Releases> { Releases.rows().read_only() }

pub fn editable_releases(_: Hydrologist) -> sql.Writable<Releases, sql.Everyone> { Releases.rows() }

pub type Districts {}
Districts is tables.Shared { name = "district" }

pub fn districts() -> sql.Rows<Districts> { Districts.rows().read_only() }

pub fn editable_districts(_: Admin) -> sql.Writable<Districts, sql.Everyone> { Districts.rows() }

pub type Towns {}
Towns is tables.Shared { name = "town" }

// Hydrologists see every town, and an officer their district's. An observer has no district.
pub fn visible_towns(user: MaybeStaff<Text>) -> sql.Rows<Towns> {
  if user.staff is not none { return Towns.rows().read_only() }
  me = account_id(user.caller)
  Towns.rows()
    .where(
      "district_id = (select account.district_id from {Accounts.rows()} where account.id = {me})"
    )
    .read_only()
}

pub fn editable_towns(_: Hydrologist) -> sql.Writable<Towns, sql.Everyone> { Towns.rows() }
