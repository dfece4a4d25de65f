# Our controllers
on battery: Power Failure
on mains: Power has returned
restart: Network service started
self-test: Battery check
ups label: Name
string label: Bank
event label: Alarm
filler: not set
same sender: old@example.com = new@example.com
same ups: UPS-2 = 2
same string: A (rack 4) = A
