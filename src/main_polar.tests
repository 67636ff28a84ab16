// What's printed near the poles, where a day may have no sunrise or sunset.
import server/scenarios
import ./main { entry_in, expect_report, pittsburgh, run_on, tromso }
import ./samples { festival }
import ./temple { TempleFile }

test "a day with no sunrise is left to the committee" with scenarios {
  file = TempleFile { ..samples.temple_file(), latitude: 75.0 }
  expect entry_in(file, 2027, "Guru") == """
    2027-07-17 Sat or 2027-07-18 Sun  Guru Purnima  [for the committee to decide]
        Ashadha Purnima runs from 2027-07-17 09:18:44 EDT to 2027-07-18 11:44:59 EDT.
        The sun doesn't rise and set as usual on 2027-07-17, so there's no sunrise to go by.
    """
  expect run_on(file, "--from 2027 --list sunrises").stdout
    .starts_with("2027-01-01 Fri  no sunrise  no sunset\n")
}

// Tromsø's sun rises and sets on 27 November 2027, and doesn't rise on the 28th.
test "a midnight that's missing is put down to the day with no sunrise" with scenarios {
  var file = samples.tromso()
  file.festivals[0].month = :kartika
  expect entry_in(file, 2027, "Shivaratri").ends_with(
    "The sun doesn't rise and set as usual on 2027-11-28, so there's no midnight to go by."
  )
}

test "a stretch that lacks its sunset is left to the committee, by name" with scenarios {
  var file =
    pittsburgh([festival("Guru Purnima", :ashadha, :shukla, 15, :during("pradosha", :any))])
  file.latitude = 75.0
  expect entry_in(file, 2027, "Guru") == """
    2027-07-17 Sat or 2027-07-18 Sun  Guru Purnima  [for the committee to decide]
        Ashadha Purnima runs from 2027-07-17 09:18:44 EDT to 2027-07-18 11:44:59 EDT.
        The sun doesn't rise and set as usual on 2027-07-17, so there's no pradosha to go by.
    """
}

test "beside polar day, the date whose midnight the lunar day holds is shown" with scenarios {
  file = tromso([festival("Ashtami", :shravana, :shukla, 8, :at(:midnight))])

  expected = """
    2031-07-26 Sat or 2031-07-27 Sun  Ashtami  [for the committee to decide]
        Shravana Shukla Ashtami runs from 2031-07-27 00:51:05 CEST to 2031-07-28 00:08:31 CEST.
        The sun doesn't rise and set as usual on 2031-07-25, so there's no midnight to go by.

    0 proposed, 0 too close to call, 1 more for the committee to decide

    """
  expect_report(file, 2031, 2031, expected)
}

test "beside polar night, the date whose stretch the lunar day overlaps is shown" with scenarios {
  file = tromso([
    festival("Vigil", :pausha, :krishna, 14, :during("nishita", :any)),
    festival("Feast", :pausha, :krishna, 14, :during("nishita", :any), days_after: 1),
  ])

  expected = """
    2045-01-15 Sun or 2045-01-16 Mon or 2045-01-17 Tue  Vigil  [for the committee to decide]
        Pausha Krishna Chaturdashi runs from 2045-01-16 00:13:43 CET to 2045-01-17 02:46:10 CET.
        The sun doesn't rise and set as usual on 2045-01-14, so there's no nishita to go by.

    2045-01-16 Mon or 2045-01-17 Tue or 2045-01-18 Wed  Feast  [for the committee to decide]
        Pausha Krishna Chaturdashi runs from 2045-01-16 00:13:43 CET to 2045-01-17 02:46:10 CET.
        The sun doesn't rise and set as usual on 2045-01-14, so there's no nishita to go by.
        The festival is kept 1 day after 2045-01-15 or 2045-01-16 or 2045-01-17.

    0 proposed, 0 too close to call, 2 more for the committee to decide

    """
  expect_report(file, 2045, 2045, expected)
}

test "the sunrises' table goes into and out of polar night and day" with scenarios {
  printed = run_on(tromso([]), "--from 2027 --list sunrises")
  lines = printed.stdout.lines()
  expect printed.exit_code == 0 and lines.size == 365
  shown = [0, 13, 14, 136, 137, 138, 205, 206, 207, 330, 331, 364].map(at => lines[at])
  expect shown.join("\n") == """
    2027-01-01 Fri  no sunrise  no sunset
    2027-01-14 Thu  no sunrise  no sunset
    2027-01-15 Fri  sunrise 2027-01-15 11:34:49 CET  sunset 2027-01-15 12:12:51 CET
    2027-05-17 Mon  sunrise 2027-05-17 01:21:17 CEST  sunset 2027-05-18 00:19:20 CEST
    2027-05-18 Tue  sunrise 2027-05-18 01:00:59 CEST  no sunset
    2027-05-19 Wed  no sunrise  no sunset
    2027-07-25 Sun  no sunrise  no sunset
    2027-07-26 Mon  no sunrise  sunset 2027-07-27 00:17:36 CEST
    2027-07-27 Tue  sunrise 2027-07-27 01:24:42 CEST  sunset 2027-07-28 00:02:14 CEST
    2027-11-27 Sat  sunrise 2027-11-27 11:11:57 CET  sunset 2027-11-27 11:50:39 CET
    2027-11-28 Sun  no sunrise  no sunset
    2027-12-31 Fri  no sunrise  no sunset
    """
}
