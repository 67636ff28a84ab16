// The two tables that `--list` prints.
import server/scenarios
import ./main { run_on }
import ./samples

test "sunrises follow the temple's clock through a change" with scenarios {
  output = run_on(samples.temple_file(), "--from 2027 --list sunrises").stdout
  lines = output.lines()
  expect lines.size == 365
  expect lines[71]
    == "2027-03-13 Sat  sunrise 2027-03-13 06:34:20 EST  sunset 2027-03-13 18:23:45 EST"
  expect lines[72]
    == "2027-03-14 Sun  sunrise 2027-03-14 07:32:43 EDT  sunset 2027-03-14 19:24:49 EDT"
}

test "each printed lunar day starts when the one before it ends" with scenarios {
  output = run_on(samples.temple_file(), "--from 2027 --to 2028 --list tithis").stdout
  lines = output.lines()
  expect lines[0].starts_with("2026-12-31")
    and lines[lines.size - 1][27..].starts_with("2029-01-01")
  for i in 1..lines.size { expect lines[i][..23] == lines[i - 1][27..50] }
}
