From old@example.com Mon Mar  4 06:00:00 2024
From: old@example.com
Date: Mon, 4 Mar 2024 06:00:00 +0000
Subject: Battery check passed

Name : UPS-2
Bank: A (rack 4)

From old@example.com Tue Mar 12 14:02:10 2024
From: old@example.com
Date: Tue, 12 Mar 2024 14:02:10 +0000
Subject: Power Failure !!!

Name : UPS-2
Bank: A (rack 4)

From new@example.com Tue Mar 12 14:19:40 2024
From: new@example.com
Date: Tue, 12 Mar 2024 14:19:40 +0000
Subject: Alert

Name : 2
Bank: A
Alarm: Power has returned

From new@example.com Wed Mar 20 09:00:00 2024
From: new@example.com
Date: Wed, 20 Mar 2024 09:00:00 +0000
Subject: Bank B power failure

Name : 2

From new@example.com Wed Mar 20 09:10:00 2024
From: new@example.com
Date: Wed, 20 Mar 2024 09:10:00 +0000
Subject: Network service started

Name : 2
Bank: not set

From new@example.com Wed Mar 20 09:11:00 2024
From: new@example.com
Date: Wed, 20 Mar 2024 09:11:00 +0000
Subject: Bank B power has returned

Name : 2

