project Garden wall
start 2027-02-01

calendar Six days
  works mon to sat
  off 2027-02-10, 2027-02-15 to 2027-02-17

crew Masons
  people 3
  follows Six days

task Footings
  days 1.5 2 4
  needs 2 Masons
  priority 1

task Brickwork
  days 5 7 12
  after Footings
  needs 3 Masons

risk Frost
  chance 20%
  delay 1 2 5
  hits Footings, Brickwork
