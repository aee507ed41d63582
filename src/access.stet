// Which rows a caller may reach. A statement takes each table from one of these functions, and the
// library adds the team's condition, so a handler can't forget it.
import json { Json }
import sql { Row }
import server/db { Tx }
import server/http { SignedIn }
import server/owned
import server/row_ids
import server/tables

pub type Role = reviewer | owner
pub Role is Json
pub Role is Row

// ## Teams
pub type Teams {}

Teams is tables.OfTenant {
  name = "team"
  tenant_column = "id"
}

pub Teams is row_ids.Table {
  fn column() -> row_ids.Column { Teams.whole().ids_in("id") }
}

// Starts a team that the caller owns, and returns where its row goes.
pub fn start_team(edit tx: Tx, founder: SignedIn<Text>) -> sql.Writable<Teams> {
  Teams.writable(owned.create_tenant(edit tx, founder.owner(), Role.owner.name))
}
