# n2 crashes with a half-written copy of its snapshot, and starts the rewrite again when it's back.
set batch 2
elect n1
order 1 19.99 Ada Quill, 4 Elm Row
order 2 5.00 Bo Marsh, 9 Mill Lane
order 1 42.50 Ada Quill, 4 Elm Row
settle
snapshot n2
order 1 7.25 Ada Quill, 4 Elm Row
interrupt n2 2
erase 1
settle
dump n2
report

revive n2
settle
dump n2
report
