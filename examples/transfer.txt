# Ada is erased while n3 is partway through downloading a snapshot that has her orders in it.
set batch 1
set snapshot-every 6
elect n1
crash n3
order 1 19.99 Ada Quill, 4 Elm Row
order 2 5.00 Bo Marsh, 9 Mill Lane
order 1 42.50 Ada Quill, 4 Elm Row
order 2 3.10 Bo Marsh, 9 Mill Lane
order 1 7.25 Ada Quill, 4 Elm Row
revive n3
wait 4

# The chunk that's on its way, with her details, is kept back until the erasure is complete.
hold n3
isolate n3
erase 1
report
heal
settle
release
wait 5
dump n3
report
