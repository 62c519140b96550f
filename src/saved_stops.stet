// Reads a day's stops, as a plan or a move finds them.

import sql { Row, Rows }
import time { Date }
import server/db { Tx }
import server/http { Staff }
import ./access
import ./day_plan { Stop }

pub data SavedStop is Row { stop: Stop, is_visited: Bool }

pub fn of_day(staff: Staff<Text>, edit tx: Tx, day: Date) -> List<SavedStop> {
  tx.all<SavedStop>("select * from {rows(staff, day)}")
}

pub fn of_flue(staff: Staff<Text>, edit tx: Tx, day: Date, flue_id: Int) -> SavedStop? {
  tx.one<SavedStop>("select * from {rows(staff, day)} where flue_id = {flue_id}")
}

fn rows(staff: Staff<Text>, day: Date) -> Rows<SavedStop> {
  """
    select stop.*, visit.day is not null as is_visited
    from {access.stops(staff)} left join {access.visits(staff)} using (flue_id, day)
    where stop.day = {day}
    """
}
