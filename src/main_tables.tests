// The two tables that `--list` prints.
import server/scenarios
import ./main { pittsburgh, run_on }
import ./samples

test "sunrises follow the temple's clock through a change" with scenarios {
  output = run_on(samples.temple_file(), "--from 2027 --list sunrises").stdout
  lines = output.lines()
  expect lines.size == 365
  expect lines[71]
    == "2027-03-13 Sat  sunrise 2027-03-13 06:34:20 EST  sunset 2027-03-13 18:23:45 EST"
  expect lines[72]
    == "2027-03-14 Sun  sunrise 2027-03-14 07:32:43 EDT  sunset 2027-03-14 19:24:49 EDT"
}

test "each printed lunar day starts when the one before it ends" with scenarios {
  output = run_on(samples.temple_file(), "--from 2027 --to 2028 --list tithis").stdout
  lines = output.lines()
  expect lines[0].starts_with("2026-12-31")
    and lines[lines.size - 1][27..].starts_with("2029-01-01")
  for i in 1..lines.size { expect lines[i][..23] == lines[i - 1][27..50] }
}

test "the lunar days' table says which sunrises each holds, and needs no festival" with scenarios {
  printed = run_on(pittsburgh([]), "--from 2034 --list tithis")
  lines = printed.stdout.lines()
  expect printed.exit_code == 0 and lines.size == 372
  shown = [0, 31, 37, 329, 371].map(at => lines[at])
  expect shown.join("\n") == """
    2033-12-31 23:43:16 EST to 2034-01-01 21:17:13 EST  Pausha Shukla Dvadashi: sunrise on 2034-01-01
    2034-01-31 07:34:59 EST to 2034-02-01 06:21:09 EST  Magha Shukla Trayodashi: between the sunrises of 2034-01-31 and 2034-02-01
    2034-02-06 07:19:12 EST to 2034-02-07 09:14:55 EST  Magha Krishna Chaturthi: sunrise on 2034-02-06 and 2034-02-07
    2034-11-21 09:18:38 EST to 2034-11-22 07:14:33 EST  Kartika Shukla Ekadashi: between the sunrises of 2034-11-21 and 2034-11-22, or sunrise on 2034-11-22 [too close to call]
    2034-12-31 16:22:11 EST to 2035-01-01 17:50:10 EST  Margashirsha Krishna Ashtami: sunrise on 2035-01-01
    """
}
