// The entries of festivals whose month is doubled or lost.
import server/scenarios
import ./main { delhi, expect_report, pittsburgh }
import ./samples { festival }
import ./temple { Festival }

test "of several years, the one with a leap month goes by if_leap_month, or is left open"
    with scenarios {
  var navami = festival("Navami, unruled", :chaitra, :shukla, 9, :at(:midday))
  (navami.if_twice, navami.if_missed) = (:earlier, :later)
  file = pittsburgh([Festival { ..navami, name: "Rama Navami", if_leap_month: :regular }, navami])
  expected = """
    2028-04-03 Mon  Rama Navami
        Chaitra Shukla Navami runs from 2028-04-03 02:30:34 EDT to 2028-04-04 00:37:55 EDT.
        It holds at midday on 2028-04-03 (13:22:39 EDT).

    2028-04-03 Mon  Navami, unruled
        Chaitra Shukla Navami runs from 2028-04-03 02:30:34 EDT to 2028-04-04 00:37:55 EDT.
        It holds at midday on 2028-04-03 (13:22:39 EDT).

    2029-03-24 Sat or 2029-04-22 Sun  Navami, unruled  [for the committee to decide]
        The solar month whose new moon names Chaitra runs from 2029-03-14 09:51:06 EDT to 2029-04-13 18:22:24 EDT.
        It holds at the new moon of 2029-03-15 00:19:40 EDT and at the new moon of 2029-04-13 17:40:22 EDT, and there's no if_leap_month rule.
        Adhika Chaitra Shukla Navami runs from 2029-03-23 15:41:05 EDT to 2029-03-24 15:19:41 EDT.
        It holds at midday on 2029-03-24 (13:25:42 EDT).
        Chaitra Shukla Navami runs from 2029-04-22 03:25:02 EDT to 2029-04-23 02:00:41 EDT.
        It holds at midday on 2029-04-22 (13:18:00 EDT).

    2029-04-22 Sun  Rama Navami
        The solar month whose new moon names Chaitra runs from 2029-03-14 09:51:06 EDT to 2029-04-13 18:22:24 EDT.
        It holds at the new moon of 2029-03-15 00:19:40 EDT and at the new moon of 2029-04-13 17:40:22 EDT, and if_leap_month takes the later.
        Chaitra Shukla Navami runs from 2029-04-22 03:25:02 EDT to 2029-04-23 02:00:41 EDT.
        It holds at midday on 2029-04-22 (13:18:00 EDT).

    3 proposed, 0 too close to call, 1 more for the committee to decide

    """
  expect_report(file, 2028, 2029, expected)
}

test "a lost month goes by if_lost_month, or is left open" with scenarios {
  var unruled = festival("Maha Shivaratri", :magha, :krishna, 14, :at(:midnight))
  (unruled.if_twice, unruled.if_missed) = (:earlier, :later)
  file =
    delhi([unruled, Festival { ..unruled, name: "Shivaratri, ruled", if_lost_month: :earlier }])
  expected = """
    1983-02-11 Fri or 1983-03-12 Sat  Maha Shivaratri  [for the committee to decide]
        The solar month whose new moon names Magha runs from 1983-01-14 14:23:06 IST to 1983-02-13 03:22:02 IST.
        It falls between the new moon of 1983-01-14 10:37:22 IST and the new moon of 1983-02-13 06:01:28 IST, and there's no if_lost_month rule.
        Pausha Krishna Chaturdashi runs from 1983-02-11 01:04:55 IST to 1983-02-12 03:40:56 IST.
        It holds at midnight on 1983-02-11 (1983-02-12 00:35:14 IST).
        Adhika Phalguna Krishna Chaturdashi runs from 1983-03-12 20:14:23 IST to 1983-03-13 21:57:52 IST.
        It holds at midnight on 1983-03-12 (1983-03-13 00:30:47 IST).

    1983-02-11 Fri  Shivaratri, ruled
        The solar month whose new moon names Magha runs from 1983-01-14 14:23:06 IST to 1983-02-13 03:22:02 IST.
        It falls between the new moon of 1983-01-14 10:37:22 IST and the new moon of 1983-02-13 06:01:28 IST, and if_lost_month takes the earlier.
        Pausha Krishna Chaturdashi runs from 1983-02-11 01:04:55 IST to 1983-02-12 03:40:56 IST.
        It holds at midnight on 1983-02-11 (1983-02-12 00:35:14 IST).

    1 proposed, 0 too close to call, 1 more for the committee to decide

    """
  expect_report(file, 1983, 1983, expected)
}
