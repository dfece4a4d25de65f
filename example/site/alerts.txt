new@example.com, UPS 2, string A
  Self-tests:
    2024-03-04 06:00:00  passed  (mail 1)
  Outages:
    2024-03-12 14:02:10 to 2024-03-12 14:19:40  0:17:30  (mails 2 and 3)
  Unpaired notices: none
  Total on battery: 0:17:30 in 1 outage

new@example.com, UPS 2, string B
  Self-tests: none
  Outages: none
  Unpaired notices:
    2024-03-20 09:00:00  on battery, then a restart in mail 5  (mail 4)
    2024-03-20 09:11:00  on mains, with no outage open  (mail 6)
  Total on battery: 0:00:00 in 0 outages

Read 6 mails, with 6 notices for 2 strings. Times are UTC, and durations are h:mm:ss.
