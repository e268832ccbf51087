// Who is calling, and which rows they may reach. Every statement gets its tables from here.
part callers, sign_in

import error
import json { Json }
import keys
import sql { Row }
import server/auth
import server/db { Tx }
import server/http { SignedIn }
import server/owned
import server/tables
import server/verbs

// A `new_` function gives a table with none of its rows, so a statement can only add to it.

pub type Staff {}
Staff is tables.Shared { name = "staff" }

pub fn staff(_: Member) -> sql.Rows<Staff> { Staff.rows().read_only() }

pub fn editable_staff(_: StayingManager) -> sql.Writable<Staff, sql.Everyone> { Staff.rows() }

pub type Clients {}
Clients is tables.Shared { name = "client" }

pub fn clients(_: Member) -> sql.Rows<Clients> { Clients.rows().read_only() }

pub fn editable_clients(_: StayingManager) -> sql.Writable<Clients, sql.Everyone> { Clients.rows() }

pub type Assets {}
Assets is tables.Shared { name = "asset" }

pub fn assets(_: Member) -> sql.Rows<Assets> { Assets.rows().read_only() }

pub fn devices(_: Member) -> sql.Rows<Assets> { all_devices().read_only() }

pub fn accounts(_: Member) -> sql.Rows<Assets> { all_accounts().read_only() }

pub fn new_assets(_: Member) -> sql.Writable<Assets, sql.Everyone> { Assets.rows().where("false") }

pub fn editable_devices(_: Staying) -> sql.Writable<Assets, sql.Everyone> { all_devices() }

pub fn editable_accounts(_: Staying) -> sql.Writable<Assets, sql.Everyone> { all_accounts() }

// Someone who's leaving can get these, so package.stet lets only loss_reports.stet ask for them.
pub fn devices_to_mark_lost(_: Member) -> sql.Writable<Assets, sql.Everyone> { all_devices() }

fn all_devices() -> sql.Writable<Assets, sql.Everyone> { Assets.rows().where("kind <> 'account'") }

fn all_accounts() -> sql.Writable<Assets, sql.Everyone> { Assets.rows().where("kind = 'account'") }

pub type Methods {}
Methods is tables.Shared { name = "method" }

pub fn methods(_: Member) -> sql.Rows<Methods> { Methods.rows().read_only() }

pub fn new_methods(_: Member) -> sql.Writable<Methods, sql.Everyone> {
  Methods.rows().where("false")
}

pub fn editable_methods(_: Staying) -> sql.Writable<Methods, sql.Everyone> { Methods.rows() }
