// The entries of festivals that are kept some days after their lunar day.
import server/scenarios
import ./main { delhi, expect_report, pittsburgh }
import ./samples { festival }
import ./temple { Festival }

test "Holi is kept the day after Holika Dahan" with scenarios {
  file = delhi([
    festival("Holika Dahan", :phalguna, :shukla, 15, :during("pradosha", :most)),
    festival("Holi", :phalguna, :shukla, 15, :during("pradosha", :most), days_after: 1),
    festival("Pratipada at sunrise", :phalguna, :krishna, 1, :at(:sunrise)),
  ])

  expected = """
    2025-03-13 Thu  Holika Dahan
        Phalguna Purnima runs from 2025-03-13 10:36:28 IST to 2025-03-14 12:24:47 IST.
        It covers 8683 of 8683 s of pradosha on 2025-03-13 (2025-03-13 18:28:26 IST to 2025-03-13 20:53:09 IST).
        It counts on 2025-03-13.

    2025-03-14 Fri  Holi
        Phalguna Purnima runs from 2025-03-13 10:36:28 IST to 2025-03-14 12:24:47 IST.
        It covers 8683 of 8683 s of pradosha on 2025-03-13 (2025-03-13 18:28:26 IST to 2025-03-13 20:53:09 IST).
        It counts on 2025-03-13.
        The festival is kept 1 day after 2025-03-13.

    2025-03-15 Sat  Pratipada at sunrise
        Phalguna Krishna Pratipada runs from 2025-03-14 12:24:47 IST to 2025-03-15 14:33:53 IST.
        It holds at sunrise on 2025-03-15 (06:30:55 IST).

    3 proposed, 0 too close to call, 0 more for the committee to decide

    """
  expect_report(file, 2025, 2025, expected)
}

test "a festival that's kept later takes its place by the later date" with scenarios {
  var chaturthi = festival("Ganesha Chaturthi", :bhadrapada, :shukla, 4, :at(:midday))
  (chaturthi.if_twice, chaturthi.if_missed) = (:earlier, :earlier)
  file = pittsburgh([
    Festival { ..chaturthi, name: "Tenth day's visarjan", days_after: 9 },
    Festival { ..chaturthi, name: "Fifth day's visarjan", days_after: 4 },
    chaturthi,
    Festival { ..chaturthi, name: "Radha Ashtami", tithi: 8, at: :sunrise },
  ])

  expected = """
    2027-09-03 Fri  Ganesha Chaturthi
        Bhadrapada Shukla Chaturthi runs from 2027-09-03 04:49:31 EDT to 2027-09-04 02:56:23 EDT.
        It holds at midday on 2027-09-03 (13:18:16 EDT).

    2027-09-07 Tue  Fifth day's visarjan
        Bhadrapada Shukla Chaturthi runs from 2027-09-03 04:49:31 EDT to 2027-09-04 02:56:23 EDT.
        It holds at midday on 2027-09-03 (13:18:16 EDT).
        The festival is kept 4 days after 2027-09-03.

    2027-09-07 Tue  Radha Ashtami
        Bhadrapada Shukla Ashtami runs from 2027-09-07 01:58:34 EDT to 2027-09-08 03:14:48 EDT.
        It holds at sunrise on 2027-09-07 (06:52:11 EDT).

    2027-09-12 Sun  Tenth day's visarjan
        Bhadrapada Shukla Chaturthi runs from 2027-09-03 04:49:31 EDT to 2027-09-04 02:56:23 EDT.
        It holds at midday on 2027-09-03 (13:18:16 EDT).
        The festival is kept 9 days after 2027-09-03.

    4 proposed, 0 too close to call, 0 more for the committee to decide

    """
  expect_report(file, 2027, 2027, expected)
}

test "the days count from the date that if_missed takes" with scenarios {
  ugadi =
    festival("Ugadi", :chaitra, :shukla, 1, :at(:sunrise), if_twice: :earlier, if_missed: :earlier)
  file = pittsburgh([ugadi, Festival { ..ugadi, name: "Feast after Ugadi", days_after: 2 }])
  expected = """
    2035-04-08 Sun  Ugadi
        Chaitra Shukla Pratipada runs from 2035-04-08 06:57:53 EDT to 2035-04-09 04:22:20 EDT.
        It falls between sunrise on 2035-04-08 (06:51:53 EDT) and sunrise on 2035-04-09 (06:50:19 EDT), and if_missed takes the earlier.

    2035-04-10 Tue  Feast after Ugadi
        Chaitra Shukla Pratipada runs from 2035-04-08 06:57:53 EDT to 2035-04-09 04:22:20 EDT.
        It falls between sunrise on 2035-04-08 (06:51:53 EDT) and sunrise on 2035-04-09 (06:50:19 EDT), and if_missed takes the earlier.
        The festival is kept 2 days after 2035-04-08.

    2 proposed, 0 too close to call, 0 more for the committee to decide

    """
  expect_report(file, 2035, 2035, expected)
}

test "a monthly festival is kept later each month" with scenarios {
  parana = festival("Parana", none, :shukla, 11, :during("arunodaya", :all), days_after: 1)
  file = pittsburgh([Festival { ..parana, if_twice: :later, if_missed: :later }])
  expected = """
    2027-01-19 Tue  Parana
        Pausha Shukla Ekadashi runs from 2027-01-17 23:57:34 EST to 2027-01-18 21:19:57 EST.
        It covers 6878 of 6878 s of arunodaya on 2027-01-18 (2027-01-18 05:44:27 EST to 2027-01-18 07:39:05 EST).
        It counts on 2027-01-18.
        The festival is kept 1 day after 2027-01-18.

    2027-02-18 Thu  Parana
        Magha Shukla Ekadashi runs from 2027-02-16 09:49:49 EST to 2027-02-17 07:02:17 EST.
        It covers 0 of 6379 s of arunodaya on 2027-02-16 (2027-02-16 05:25:18 EST to 2027-02-16 07:11:37 EST).
        It covers 5878 of 6359 s of arunodaya on 2027-02-17 (2027-02-17 05:24:19 EST to 2027-02-17 07:10:18 EST).
        It counts on neither 2027-02-16 nor 2027-02-17, and if_missed takes the later.
        The festival is kept 1 day after 2027-02-17.

    2027-03-19 Fri  Parana
        Phalguna Shukla Ekadashi runs from 2027-03-17 18:51:47 EDT to 2027-03-18 16:21:40 EDT.
        It covers 5746 of 5746 s of arunodaya on 2027-03-18 (2027-03-18 05:50:26 EDT to 2027-03-18 07:26:12 EDT).
        It counts on 2027-03-18.
        The festival is kept 1 day after 2027-03-18.

    2027-04-17 Sat  Parana
        Chaitra Shukla Ekadashi runs from 2027-04-16 01:52:03 EDT to 2027-04-16 23:58:19 EDT.
        It covers 5132 of 5132 s of arunodaya on 2027-04-16 (2027-04-16 05:14:04 EDT to 2027-04-16 06:39:36 EDT).
        It counts on 2027-04-16.
        The festival is kept 1 day after 2027-04-16.

    2027-05-17 Mon  Parana
        Vaishakha Shukla Ekadashi runs from 2027-05-15 08:47:58 EDT to 2027-05-16 07:43:55 EDT.
        It covers 4588 of 4588 s of arunodaya on 2027-05-16 (2027-05-16 04:45:40 EDT to 2027-05-16 06:02:08 EDT).
        It counts on 2027-05-16.
        The festival is kept 1 day after 2027-05-16.

    2027-06-15 Tue  Parana
        Jyeshtha Shukla Ekadashi runs from 2027-06-13 16:42:39 EDT to 2027-06-14 16:38:38 EDT.
        It covers 4304 of 4304 s of arunodaya on 2027-06-14 (2027-06-14 04:36:40 EDT to 2027-06-14 05:48:24 EDT).
        It counts on 2027-06-14.
        The festival is kept 1 day after 2027-06-14.

    2027-07-14 Wed  Parana
        Ashadha Shukla Ekadashi runs from 2027-07-13 02:39:25 EDT to 2027-07-14 03:40:54 EDT.
        It covers 4401 of 4401 s of arunodaya on 2027-07-13 (2027-07-13 04:46:48 EDT to 2027-07-13 06:00:09 EDT).
        It counts on 2027-07-13.
        The festival is kept 1 day after 2027-07-13.

    2027-08-13 Fri  Parana
        Shravana Shukla Ekadashi runs from 2027-08-11 15:29:17 EDT to 2027-08-12 17:30:13 EDT.
        It covers 4839 of 4839 s of arunodaya on 2027-08-12 (2027-08-12 05:06:22 EDT to 2027-08-12 06:27:01 EDT).
        It counts on 2027-08-12.
        The festival is kept 1 day after 2027-08-12.

    2027-09-12 Sun  Parana
        Bhadrapada Shukla Ekadashi runs from 2027-09-10 07:30:52 EDT to 2027-09-11 10:06:28 EDT.
        It covers 5435 of 5435 s of arunodaya on 2027-09-11 (2027-09-11 05:25:26 EDT to 2027-09-11 06:56:01 EDT).
        It counts on 2027-09-11.
        The festival is kept 1 day after 2027-09-11.

    2027-10-11 Mon  Parana
        Ashvina Shukla Ekadashi runs from 2027-10-10 02:10:55 EDT to 2027-10-11 04:38:55 EDT.
        It covers 6048 of 6048 s of arunodaya on 2027-10-10 (2027-10-10 05:43:54 EDT to 2027-10-10 07:24:42 EDT).
        It counts on 2027-10-10.
        The festival is kept 1 day after 2027-10-10.

    2027-11-10 Wed  Parana
        Kartika Shukla Ekadashi runs from 2027-11-08 21:04:58 EST to 2027-11-09 22:41:41 EST.
        It covers 6639 of 6639 s of arunodaya on 2027-11-09 (2027-11-09 05:07:34 EST to 2027-11-09 06:58:13 EST).
        It counts on 2027-11-09.
        The festival is kept 1 day after 2027-11-09.

    2027-12-10 Fri  Parana
        Margashirsha Shukla Ekadashi runs from 2027-12-08 16:29:29 EST to 2027-12-09 16:50:28 EST.
        It covers 7024 of 7024 s of arunodaya on 2027-12-09 (2027-12-09 05:33:23 EST to 2027-12-09 07:30:27 EST).
        It counts on 2027-12-09.
        The festival is kept 1 day after 2027-12-09.

    12 proposed, 0 too close to call, 0 more for the committee to decide

    """
  expect_report(file, 2027, 2027, expected)
}

test "30 days later counts a leap day" with scenarios {
  file = pittsburgh([festival("Recital ends", :magha, :shukla, 5, :at(:sunrise), days_after: 30)])

  expected = """
    2028-03-01 Wed  Recital ends
        Magha Shukla Panchami runs from 2028-01-30 20:45:08 EST to 2028-01-31 22:58:13 EST.
        It holds at sunrise on 2028-01-31 (07:29:55 EST).
        The festival is kept 30 days after 2028-01-31.

    1 proposed, 0 too close to call, 0 more for the committee to decide

    """
  expect_report(file, 2028, 2028, expected)
}

test "an entry that's in doubt has each of its dates moved, and keeps its flags" with scenarios {
  file = pittsburgh([festival("Parana", :kartika, :shukla, 11, :at(:sunrise), days_after: 1)])

  expected = """
    2034-11-22 Wed or 2034-11-23 Thu  Parana  [too close to call]  [for the committee to decide]
        Kartika Shukla Ekadashi runs from 2034-11-21 09:18:38 EST to 2034-11-22 07:14:33 EST.
        It ends 59 s after sunrise on 2034-11-22 (07:13:34 EST), which is within the margin of 120 s.
        Either it falls between sunrise on 2034-11-21 (07:12:27 EST) and sunrise on 2034-11-22 (07:13:34 EST), and there's no if_missed rule.
        Or it holds at sunrise on 2034-11-22 (07:13:34 EST).
        The festival is kept 1 day after 2034-11-21 or 2034-11-22.

    0 proposed, 1 too close to call, 0 more for the committee to decide

    """
  expect_report(file, 2034, 2034, expected)
}

test "a delay across the new year puts an entry in the later year" with scenarios {
  recital = festival("Recital ends", :margashirsha, :shukla, 11, :at(:sunrise), days_after: 21)
  expected = """
    2027-01-10 Sun  Recital ends
        Margashirsha Shukla Ekadashi runs from 2026-12-19 11:39:56 EST to 2026-12-20 09:45:07 EST.
        It holds at sunrise on 2026-12-20 (07:38:25 EST).
        The festival is kept 21 days after 2026-12-20.

    2027-12-30 Thu  Recital ends
        Margashirsha Shukla Ekadashi runs from 2027-12-08 16:29:29 EST to 2027-12-09 16:50:28 EST.
        It holds at sunrise on 2027-12-09 (07:30:27 EST).
        The festival is kept 21 days after 2027-12-09.

    2028-12-18 Mon  Recital ends
        Margashirsha Shukla Ekadashi runs from 2028-11-26 13:29:44 EST to 2028-11-27 15:48:09 EST.
        It holds at sunrise on 2028-11-27 (07:19:35 EST).
        The festival is kept 21 days after 2028-11-27.

    3 proposed, 0 too close to call, 0 more for the committee to decide

    """
  expect_report(pittsburgh([recital]), 2027, 2029, expected)
}
