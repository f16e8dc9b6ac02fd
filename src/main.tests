// Runs the real server beside an empty database. The scenes that test it are in src/scenes, with a
// file for each subject.
import sql
import server/db { Schema }
import server/test_db

with main

pub fn with_server(scene: fn()) { test_db.run(main, database.Migrations.steps, scene) }

test "a token that an older build issued to the first admin is dropped" {
  issued: Sql = "update account set token_hash = 'hash' where id = 1"
  test_db.run(main, database.Migrations.steps[..8], inserts: [issued], () => {
    expect test_db.rows("select id from account where token_hash is not null").is_empty()
  })
}
