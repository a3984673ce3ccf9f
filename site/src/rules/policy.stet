// The university's limits on what may be transferred.
import ./grades { Letter }
import ./hours { Hours }

pub type Cap = Hours where 0 <= it <= 999, "must be from 0 to 999"

// A setting that's none bars nothing.
pub data Policy {
  lowest_for_credit: Letter? = none,
  lowest_for_grant: Letter? = none,
  // The most semester hours that can be credited.
  cap: Cap? = none,
}
