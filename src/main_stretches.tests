// The entries of festivals that go by a stretch of the day.
import server/scenarios
import ./main { delhi, entry_in, expect_report, pittsburgh }
import ./samples { festival }
import ./stretch
import ./temple { Festival }

test "any, all and most can each give another date" with scenarios {
  by_any = festival("Shivaratri by any", :magha, :krishna, 14, :during("nishita", :any))
  file = delhi([
    Festival { ..by_any, if_twice: :later },
    Festival { ..by_any, name: "Shivaratri by all", covering: :all, if_twice: :later },
    Festival { ..by_any, name: "Shivaratri by most", covering: :most, if_twice: :later },
  ])

  expected = """
    2018-02-13 Tue  Shivaratri by all
        Magha Krishna Chaturdashi runs from 2018-02-13 22:34:55 IST to 2018-02-15 00:46:50 IST.
        It covers 3083 of 3083 s of nishita on 2018-02-13 (2018-02-14 00:09:26 IST to 2018-02-14 01:00:49 IST).
        It counts on 2018-02-13.

    2018-02-13 Tue  Shivaratri by most
        Magha Krishna Chaturdashi runs from 2018-02-13 22:34:55 IST to 2018-02-15 00:46:50 IST.
        It covers 3083 of 3083 s of nishita on 2018-02-13 (2018-02-14 00:09:26 IST to 2018-02-14 01:00:49 IST).
        It covers 2243 of 3077 s of nishita on 2018-02-14 (2018-02-15 00:09:27 IST to 2018-02-15 01:00:44 IST).
        It counts on 2018-02-13 and 2018-02-14, and misses less of the earlier.

    2018-02-14 Wed  Shivaratri by any
        Magha Krishna Chaturdashi runs from 2018-02-13 22:34:55 IST to 2018-02-15 00:46:50 IST.
        It covers 3083 of 3083 s of nishita on 2018-02-13 (2018-02-14 00:09:26 IST to 2018-02-14 01:00:49 IST).
        It covers 2243 of 3077 s of nishita on 2018-02-14 (2018-02-15 00:09:27 IST to 2018-02-15 01:00:44 IST).
        It counts on 2018-02-13 and 2018-02-14, and if_twice takes the later.

    3 proposed, 0 too close to call, 0 more for the committee to decide

    """
  expect_report(file, 2018, 2018, expected)
}

test "by most, two stretches that are wholly covered go to if_twice" with scenarios {
  shravana = festival("Shravana Pradosha", :shravana, :shukla, 13, :during("pradosha", :most))
  file = pittsburgh([
    Festival { ..shravana, name: "Pausha Pradosha", month: :pausha },
    shravana,
    Festival { ..shravana, name: "Shravana Pradosha, ruled", if_twice: :earlier },
  ])

  expected = """
    2027-01-19 Tue  Pausha Pradosha
        Pausha Shukla Trayodashi runs from 2027-01-19 18:11:47 EST to 2027-01-20 14:42:00 EST.
        It covers 7270 of 10275 s of pradosha on 2027-01-19 (2027-01-19 17:21:42 EST to 2027-01-19 20:12:57 EST).
        It counts on 2027-01-19.

    2027-08-13 Fri or 2027-08-14 Sat  Shravana Pradosha  [for the committee to decide]
        Shravana Shukla Trayodashi runs from 2027-08-13 19:51:39 EDT to 2027-08-14 22:24:15 EDT.
        It covers 7312 of 7312 s of pradosha on 2027-08-13 (2027-08-13 20:19:36 EDT to 2027-08-13 22:21:28 EDT).
        It covers 7340 of 7340 s of pradosha on 2027-08-14 (2027-08-14 20:18:16 EDT to 2027-08-14 22:20:36 EDT).
        It counts on 2027-08-13 and 2027-08-14, and there's no if_twice rule.

    2027-08-13 Fri  Shravana Pradosha, ruled
        Shravana Shukla Trayodashi runs from 2027-08-13 19:51:39 EDT to 2027-08-14 22:24:15 EDT.
        It covers 7312 of 7312 s of pradosha on 2027-08-13 (2027-08-13 20:19:36 EDT to 2027-08-13 22:21:28 EDT).
        It covers 7340 of 7340 s of pradosha on 2027-08-14 (2027-08-14 20:18:16 EDT to 2027-08-14 22:20:36 EDT).
        It counts on 2027-08-13 and 2027-08-14, and if_twice takes the earlier.

    2 proposed, 0 too close to call, 1 more for the committee to decide

    """
  expect_report(file, 2027, 2027, expected)
}

test "a lunar day that covers no whole stretch goes to if_missed" with scenarios {
  file = pittsburgh([
    festival("Jaya Ekadashi", :magha, :shukla, 11, :during("arunodaya", :all), if_missed: :later),
    festival("Jaya Ekadashi, unruled", :magha, :shukla, 11, :during("arunodaya", :all)),
    festival("Jaya Ekadashi by any", :magha, :shukla, 11, :during("arunodaya", :any)),
  ])

  expected = """
    2029-01-25 Thu or 2029-01-26 Fri  Jaya Ekadashi, unruled  [for the committee to decide]
        Magha Shukla Ekadashi runs from 2029-01-25 06:20:52 EST to 2029-01-26 06:43:39 EST.
        It covers 4407 of 6769 s of arunodaya on 2029-01-25 (2029-01-25 05:41:30 EST to 2029-01-25 07:34:19 EST).
        It covers 3759 of 6753 s of arunodaya on 2029-01-26 (2029-01-26 05:41:00 EST to 2029-01-26 07:33:33 EST).
        It counts on neither 2029-01-25 nor 2029-01-26, and there's no if_missed rule.

    2029-01-25 Thu or 2029-01-26 Fri  Jaya Ekadashi by any  [for the committee to decide]
        Magha Shukla Ekadashi runs from 2029-01-25 06:20:52 EST to 2029-01-26 06:43:39 EST.
        It covers 4407 of 6769 s of arunodaya on 2029-01-25 (2029-01-25 05:41:30 EST to 2029-01-25 07:34:19 EST).
        It covers 3759 of 6753 s of arunodaya on 2029-01-26 (2029-01-26 05:41:00 EST to 2029-01-26 07:33:33 EST).
        It counts on 2029-01-25 and 2029-01-26, and there's no if_twice rule.

    2029-01-26 Fri  Jaya Ekadashi
        Magha Shukla Ekadashi runs from 2029-01-25 06:20:52 EST to 2029-01-26 06:43:39 EST.
        It covers 4407 of 6769 s of arunodaya on 2029-01-25 (2029-01-25 05:41:30 EST to 2029-01-25 07:34:19 EST).
        It covers 3759 of 6753 s of arunodaya on 2029-01-26 (2029-01-26 05:41:00 EST to 2029-01-26 07:33:33 EST).
        It counts on neither 2029-01-25 nor 2029-01-26, and if_missed takes the later.

    1 proposed, 0 too close to call, 2 more for the committee to decide

    """
  expect_report(file, 2029, 2029, expected)
}

test "uncovered times within twice the margin are too close to call" with scenarios {
  dashami = festival("Vijayadashami", :ashvina, :shukla, 10, :during("aparahna", :most))
  file = pittsburgh([
    festival("Deepavali", :ashvina, :krishna, 15, :during("pradosha", :most)),
    Festival { ..dashami, if_twice: :earlier },
  ])

  expected = """
    2044-10-01 Sat  Vijayadashami
        Ashvina Shukla Dashami runs from 2044-09-30 15:11:59 EDT to 2044-10-01 17:26:33 EDT.
        It covers 5314 of 8477 s of aparahna on 2044-09-30 (2044-09-30 14:19:16 EDT to 2044-09-30 16:40:33 EDT).
        It covers 8446 of 8446 s of aparahna on 2044-10-01 (2044-10-01 14:18:41 EDT to 2044-10-01 16:39:27 EDT).
        It counts on 2044-09-30 and 2044-10-01, and misses less of the later.

    2044-10-19 Wed or 2044-10-20 Thu  Deepavali  [too close to call]
        Ashvina Amavasya runs from 2044-10-19 20:01:25 EDT to 2044-10-20 19:36:30 EDT.
        It covers 4060 of 9409 s of pradosha on 2044-10-19 (2044-10-19 18:32:16 EDT to 2044-10-19 21:09:05 EDT).
        It covers 3940 of 9439 s of pradosha on 2044-10-20 (2044-10-20 18:30:50 EDT to 2044-10-20 21:08:09 EDT).
        The margin of 120 s allows more than one reading.
        Either it counts on 2044-10-19 and 2044-10-20, and misses less of the earlier.
        Or it counts on 2044-10-19 and 2044-10-20, and misses less of the later.

    1 proposed, 1 too close to call, 0 more for the committee to decide

    """
  expect_report(file, 2044, 2044, expected)
}

test "a stretch that's barely missed is listed, though it can't change the date" with scenarios {
  file =
    pittsburgh([festival("Kartika Pradosha", :kartika, :shukla, 13, :during("pradosha", :most))])

  expected = """
    2031-11-25 Tue  Kartika Pradosha
        Kartika Shukla Trayodashi runs from 2031-11-25 16:51:40 EST to 2031-11-26 16:54:29 EST.
        It covers 10346 of 10346 s of pradosha on 2031-11-25 (2031-11-25 16:55:30 EST to 2031-11-25 19:47:56 EST).
        It covers 0 of 10364 s of pradosha on 2031-11-26 (2031-11-26 16:55:02 EST to 2031-11-26 19:47:46 EST).
        The margin of 120 s allows more than one reading.
        Either it counts on 2031-11-25.
        Or it counts on 2031-11-25 and 2031-11-26, and misses less of the earlier.
        The outcome is the same either way.

    1 proposed, 0 too close to call, 0 more for the committee to decide

    """
  expect_report(file, 2031, 2031, expected)
}

test "a stretch that's barely covered may leave the date to the committee" with scenarios {
  file = pittsburgh([
    festival("Prabodhini Ekadashi", :kartika, :shukla, 11, :during("arunodaya", :all)),
    festival("Deepavali", :ashvina, :krishna, 15, :during("pradosha", :most)),
  ])

  expected = """
    2034-11-10 Fri  Deepavali
        Ashvina Amavasya runs from 2034-11-09 17:50:18 EST to 2034-11-10 20:16:04 EST.
        It covers 7401 of 9991 s of pradosha on 2034-11-09 (2034-11-09 17:07:08 EST to 2034-11-09 19:53:39 EST).
        It covers 10017 of 10017 s of pradosha on 2034-11-10 (2034-11-10 17:06:09 EST to 2034-11-10 19:53:06 EST).
        It counts on 2034-11-09 and 2034-11-10, and misses less of the later.

    2034-11-21 Tue or 2034-11-22 Wed  Prabodhini Ekadashi  [too close to call]  [for the committee to decide]
        Kartika Shukla Ekadashi runs from 2034-11-21 09:18:38 EST to 2034-11-22 07:14:33 EST.
        It covers 0 of 6835 s of arunodaya on 2034-11-21 (2034-11-21 05:18:32 EST to 2034-11-21 07:12:27 EST).
        It covers 6849 of 6849 s of arunodaya on 2034-11-22 (2034-11-22 05:19:25 EST to 2034-11-22 07:13:34 EST).
        The margin of 120 s allows more than one reading.
        Either it counts on neither 2034-11-21 nor 2034-11-22, and there's no if_missed rule.
        Or it counts on 2034-11-22.

    1 proposed, 1 too close to call, 0 more for the committee to decide

    """
  expect_report(file, 2034, 2034, expected)
}

// It takes a long lunar day, and nights as short as Akureyri's.
test "three dates that count are left to the committee" with scenarios {
  var file = samples.temple_at(65.68, -18.09, "Atlantic/Reykjavik")
  file.stretches["daytime"] = stretch.Stretch { of: :day, parts: 1, first: 1, last: 1 }
  file.festivals[9] = Festival { ..file.festivals[9], at: none, during: "daytime", covering: :most }

  expect entry_in(file, 2051, "2051-06-18") == """
    2051-06-18 Sun or 2051-06-19 Mon or 2051-06-20 Tue  Shukla Ekadashi  [for the committee to decide]
        Jyeshtha Shukla Ekadashi runs from 2051-06-19 00:06:29 GMT to 2051-06-20 02:22:08 GMT.
        It covers 2900 of 84008 s of daytime on 2051-06-18 (2051-06-18 01:34:41 GMT to 2051-06-19 00:54:49 GMT).
        It covers 84253 of 84253 s of daytime on 2051-06-19 (2051-06-19 01:32:32 GMT to 2051-06-20 00:56:45 GMT).
        It covers 3065 of 84407 s of daytime on 2051-06-20 (2051-06-20 01:31:03 GMT to 2051-06-21 00:57:50 GMT).
        It counts on 2051-06-18 and 2051-06-19 and 2051-06-20, which no rule covers.
    """
}
