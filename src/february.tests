// The tables that the tests of `--limits` and `--follow` share. Each adds its own rows for Solo,
// which lacks 4 February.
import server/scenarios { CommandResult }
import ./main { Summary, success }

pub const bogor_and_depok = """
  town,date,subuh,maghrib
  Bogor,2027-02-04,04:36,18:21
  Bogor,2027-02-05,04:36,18:21
  Bogor,2027-02-06,04:37,18:21
  Bogor,2027-02-07,04:37,18:20
  Bogor,2027-02-08,04:37,18:20
  Bogor,2027-02-09,04:38,18:20
  Bogor,2027-02-10,04:38,18:20
  Bogor,2027-02-11,04:38,18:19
  Bogor,2027-02-12,04:39,18:19
  Depok,2027-02-04,04:37,18:20
  Depok,2027-02-05,04:37,18:20
  Depok,2027-02-06,04:38,18:20
  Depok,2027-02-07,04:38,18:19
  Depok,2027-02-08,04:38,18:19
  Depok,2027-02-09,04:39,18:19
  Depok,2027-02-10,04:39,18:19
  Depok,2027-02-11,04:39,18:18
  Depok,2027-02-12,04:40,18:18

  """

// Takes the lines of the summary that depend on a test's options.
pub fn summary(
  ranges: Int,
  exceptions: Int,
  changed: Str,
  limits: (Int, Text)? = none,
) -> CommandResult {
  success(Summary {
    towns: 3,
    ranges,
    exceptions,
    changed,
    limits,
    period: "2027-02-04 to 2027-02-12",
    missing_days: 1,
    towns_with_missing_days: 1,
  })
}
