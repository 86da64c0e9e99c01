// Which rows a caller may reach. A statement takes each table from one of these functions, so a
// handler can't forget a check.

import sql
import server/tables

// ## Patches

pub type Patches {}
Patches is tables.Shared { name = "patch" }

pub fn patches() -> sql.Rows<Patches> { Patches.rows().read_only() }
