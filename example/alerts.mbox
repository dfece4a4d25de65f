From ups1@example.com Mon Mar  4 06:00:00 2024
From: ups1@example.com
Date: Mon, 4 Mar 2024 06:00:00 +0000
Subject: Self-test passed

String: A

From ups1@example.com Mon Mar  4 06:05:00 2024
From: ups1@example.com
Date: Mon, 4 Mar 2024 06:05:00 +0000
Subject: Self-test report

String: B
Result: failed

From ups1@example.com Tue Mar 12 14:02:10 2024
From: ups1@example.com
Date: Tue, 12 Mar 2024 14:02:10 +0000
Subject: UPS alert

String: A
Event: on battery

From ups1@example.com Tue Mar 12 14:19:40 2024
From: ups1@example.com
Date: Tue, 12 Mar 2024 14:19:40 +0000
Subject: UPS alert

String: A
Event: on mains

From ups1@example.com Sat Apr  6 23:50:00 2024
From: ups1@example.com
Date: Sat, 6 Apr 2024 23:50:00 +0000
Subject: String B on battery

Input power was lost.

From ups1@example.com Sun Apr  7 00:31:00 2024
From: ups1@example.com
Date: Sun, 7 Apr 2024 00:31:00 +0000
Subject: Controller restarted

The controller has started up.

From ups1@example.com Sun Apr  7 00:32:00 2024
From: ups1@example.com
Date: Sun, 7 Apr 2024 00:32:00 +0000
Subject: String B returned to mains

Input power is back.

From ups1@example.com Mon Apr  8 09:00:00 2024
From: ups1@example.com
Date: Mon, 8 Apr 2024 09:00:00 +0000
Subject: Fan filter due

Replace the fan filter.

