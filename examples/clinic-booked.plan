project Clinic fit-out
start 2027-02-01

# Whatever names no calendar follows this one.
calendar Standard
  works mon to fri
  off 2027-03-26 to 2027-03-29, 2027-05-03

calendar Six days
  works mon to sat
  off 2027-03-26 to 2027-03-29

calendar Every day
  works mon to sun

crew Builders
  people 4
  follows Six days

crew Electricians
  people 2

crew Plumbers
  people 2

task Permit
  days 5 8 20

task Strip out
  days 6 9 14
  needs 4 Builders

task Deliver scanner
  days 25 35 55

task Partitions
  days 6 8 13
  after Permit, Strip out
  needs 3 Builders

task Wiring
  days 7 10 16
  after Partitions
  needs 2 Electricians
  priority 1

task Fire alarm
  days 4 6 12
  after Partitions
  needs 1 Electricians
  priority 2

task Plumbing
  days 6 9 18
  after Partitions
  needs 2 Plumbers

task Plaster
  days 3 4 6
  after Wiring, Plumbing
  needs 3 Builders

task Dry out
  days 2 3 6
  after Plaster
  follows Every day

task Install scanner
  days 2 3 6
  after Deliver scanner, Dry out
  needs 2 Electricians, 1 Builders
  booked 2027-04-19

task Inspection
  days 0.5 1 3
  after Install scanner, Fire alarm

task Handover
  days 0
  after Inspection

risk Asbestos
  chance 15%
  delay 2 4 8
  hits Strip out, Wiring, Plumbing

risk Port strike
  chance 25%
  delay 5 10 20
  hits Deliver scanner, Fire alarm
