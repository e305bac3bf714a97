# n3 is down when Ada is erased, so the erasure can't complete until it's back.
elect n1
order 1 19.99 Ada Quill, 4 Elm Row
order 2 5.00 Bo Marsh, 9 Mill Lane
order 1 42.50 Ada Quill, 4 Elm Row
settle
crash n3
erase 1
settle
report

# It tries to lead with its old log, and nobody votes for it.
revive n3
elect n3
settle
report
