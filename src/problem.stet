// What can be wrong with a line of a schedule or a trace.

pub table Problem    | message: Str {
  not_utf8           | "the line isn't UTF-8"
  hidden_line        | "a line has to end with a newline, and not just a carriage return"
  bad_segment        | "expected 'start at TEMP', 'ramp to TEMP at RATE/h' or 'soak at TEMP for TIME'"
  bad_ending         | "only 'holdback BAND' can follow a segment, then 'below' or 'above', then 'limit TIME'"
  bad_full_ending    | "only 'limit TIME' can follow a full ramp"
  bad_temperature    | "expected a temperature within 1000000 of zero, with at most two decimals"
  bad_rate           | "expected a rate from 0.01/h to 1000000/h, with at most two decimals, or 'full'"
  bad_band           | "expected a band from 0 to 1000000, with at most two decimals"
  bad_duration       | "expected a time such as 1h30m or 45s, of at most 10000000000s"
  late_start         | "'start' can only come first"
  no_start           | "a ramp needs a 'start' or another segment before it"
  too_long           | "the schedule takes more than 10000000000s"
  not_seconds        | "the header names another unit, but times have to be in seconds"
  bad_reading        | "expected SECONDS,TEMPERATURE"
  bad_time           | "expected a whole number of seconds, from 0 to 10000000000"
  hash_in_number     | "a '#' after a number needs a space or a tab before it, to begin a comment"
  late_first_reading | "the first reading has to be at second 0"
  out_of_order       | "each reading has to be later than the one before"
}
