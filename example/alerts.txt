ups1@example.com, string A
  Self-tests:
    2024-03-04 06:00:00  passed  (mail 1)
  Outages:
    2024-03-12 14:02:10 to 2024-03-12 14:19:40  0:17:30  (mails 3 and 4)
  Unpaired notices: none
  Total on battery: 0:17:30 in 1 outage

ups1@example.com, string B
  Self-tests:
    2024-03-04 06:05:00  FAILED  (mail 2)
  Outages: none
  Unpaired notices:
    2024-04-06 23:50:00  on battery, then a restart in mail 6  (mail 5)
    2024-04-07 00:32:00  on mains, with no outage open  (mail 7)
  Total on battery: 0:00:00 in 0 outages

Mails not used
  mail 8  not a notice: "Fan filter due"

Read 8 mails, with 7 notices for 2 strings. Times are UTC, and durations are h:mm:ss.
