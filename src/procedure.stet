// The academy's numbers for a drill.

import ./units { Bar, Seconds }

pub data Procedure {
  // The pressure that nobody is planned to go below, usually where the low-air whistle sounds.
  reserve_bar: Bar,
  // The least that each member of a team needs, to go in or to stand by.
  entry_bar: Bar,
  // How long it takes from a call for relief until that team goes in. Include the time to bring up
  // another standby team in its place.
  relief_delay: Seconds,
  // How long after someone's last reading the next is called for.
  reading_interval: Seconds,
  // How long they then have to give it, before their team is called out. It's also how long the
  // rest of a team that's inside has to check out, once one of them has.
  reading_grace: Seconds,
  // How many radio checks a team has to miss in a row to count as out of contact.
  missed_check_limit: u32,
}

pub type BadProcedure =
  // A team could go in with no air above its reserve.
  | entry_not_above_reserve
  // A reading would be called for again as soon as it was given.
  | no_reading_interval
  // A team would be called out as soon as a reading was called for.
  | no_reading_grace
  // Every team would be out of contact from the start.
  | no_missed_check_limit

pub fn Procedure.validate(self) fails BadProcedure {
  if @entry_bar <= @reserve_bar { fail :entry_not_above_reserve }
  if @reading_interval == 0 { fail :no_reading_interval }
  if @reading_grace == 0 { fail :no_reading_grace }
  if @missed_check_limit == 0 { fail :no_missed_check_limit }
}
