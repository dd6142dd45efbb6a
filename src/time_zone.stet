// A record is saved under its service day and second, so a database can only have one time zone.
import server/config
import server/db
import server/row
import ./access

// Saves this offset if the database has none yet, and fails if it has another.
pub fn agree_with_database(hours: Int) {
  saved = db.read_committed(tx => {
    tx.execute(
      "insert into {access.time_zone()} (utc_offset_hours) values ({hours}) on conflict do nothing"
    )
    row.required(tx.one<Int>("select utc_offset_hours from {access.time_zone()}"))
  })

  if saved != hours {
    fail config.invalid("UTC_OFFSET_HOURS", "it's {hours}, but this database's is {saved}")
  }
}
