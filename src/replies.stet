// What several modules' routes have in common.
import json { Json }
import sql { Row }
import server/db { Tx }
import server/http { Created }
import server/owned
import server/row

// Reads a list's `after` and `limit` from the query string.
pub type Paging = owned.Wanted<200>

pub data Added is Json, Row { id: Int }

// Runs an insert that ends with `returning id`, and replies with that.
pub fn created(edit tx: Tx, insert: sql.Statement<sql.Returning<Added>>) -> Created<Added> {
  Created(row.required(tx.execute_one<Added>(insert)))
}

pub type Name = Text
  where 1 <= it.char_count() <= 100 and not it.is_blank(),
    "must have 1 to 100 characters, and not be blank"
